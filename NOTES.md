# Notes

## Open questions
SPEC.md leaves these open. Each has the answer that the package gives today.
- **Which wins, a hold or a range that isn't above it?** The hold, since it "yields only to priorities declared above it". The range still limits the held value if it can do so without switching the target.
- **Does a hold start when a command expires, or when the caller finds out?** When the caller finds out, since the device can't have switched sooner. A caller who is late never shortens a minimum time.
- **Is a group command separate from the same source's command to one member?** No. It's written to each member, and replaces what that source had there.
- **Should a new target start with a hold?** It doesn't. It's taken to have been at its fallback for a long time, so a program that restarts forgets any hold that was running.

## Rules that must always hold
1. The highest command still standing decides. When I release mine, the best one left takes over, and nobody else's is touched.
2. A command that has expired never comes back.
3. My equipment is never switched before its minimum on or off time is up, except by a priority declared above the hold.
4. A range set from above limits every value commanded below it.
5. If I sleep until the moment that I'm given, I miss no change.
6. I'm told truly who is overridden, and by whom.
7. A group command reaches every member and no other target. If it's refused, it changes nothing.
