# Notes

## Open questions
SPEC.md leaves these open. Each has the answer that the package gives today.
- **Which wins, a hold or a range that isn't above it?** The hold, since it "yields only to priorities declared above it". The range still limits the held value if it can do so without switching the target.
- **Does a hold start when a command expires, or when the caller finds out?** When the caller finds out, since the device can't have switched sooner. A caller who is late never shortens a minimum time.
- **Is a group command separate from the same source's command to one member?** No. It's written to each member, and replaces what that source had there.
- **Should a new target start with a hold?** It doesn't. It's taken to have been at its fallback for a long time, so a program that restarts forgets any hold that was running.

## Rules that must always hold
1. The highest command still standing decides. When I release mine, the best one left takes over, and nobody else's is touched.
2. A command that has expired never comes back.
3. My equipment is never switched before its minimum on or off time is up, except by a priority declared above the hold.
4. A range set from above limits every value commanded below it.
5. If I sleep until the moment that I'm given, I miss no change.
6. I'm told truly who is overridden, and by whom.
7. A group command reaches every member and no other target. If it's refused, it changes nothing.

## Other rules
- A command has expired at its `until`, and not just after it.
- A source has one command on a target, so its value replaces its range. One that's written already expired still replaces the last.
- The same name at two priorities is two sources.
- Releasing a command that isn't there does nothing.
- Both ends of a range are allowed. Of two conflicting ranges at one priority, the later wins.
- A switch that breaks a hold starts the next minimum time as any other does.
- A hold can keep a value after its command has expired or been released. The command itself is gone.
- A range that can't break a hold limits the held value if it's above that value's source or the present winner, but never takes it to off or through off.
- A clock that's set back lengthens a running hold, and one that jumps forward shortens it.
- The answer includes its explanation, so `next_change` also names the expiry of an overridden command.
- A lower value is overridden even if it equals the winner's.
- A group may be empty.
