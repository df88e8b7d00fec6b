# Notes

## Rules that must always hold
1. The highest command still standing decides. When I release mine, the best one left takes over, and nobody else's is touched.
2. A command that has expired never comes back, and one that has expired or been released never moves my equipment again.
3. My equipment is never switched before its minimum on or off time is up, except by a priority declared above the hold. A restart never cuts that time short on a target that still has a hold.
4. A range set from above limits every value commanded below it. While a switch is waiting, this gives way to rule 5.
5. While a switch is waiting, my equipment's level is inside every range set above the hold. It only moves if a standing range rules out the level that it has, and then only toward off.
6. If I sleep until the moment that I'm given, I miss no change.
7. I'm told truly who is overridden, and by whom.
8. A group command reaches every member and no other target.
9. A call that's refused changes nothing.
10. Extending never makes a command end sooner, and changes no other source's command and nobody's place in a tie.
11. With the same set-up, a restored board answers all later writes, releases, extensions and decisions just as the saved one would have.
12. No text that I restore crashes my program, or brings in a command that a write would refuse.
13. A program that uses the package as the README says can be proved and released, whichever calls it makes and whatever type of value it holds.
14. Two runs of the README's example never make it forget a stop that it has printed.

## Other rules
Commands:
- A source has one command on a target, so its value replaces its range, and its command to a group replaces what it had on each member. One that's written already expired still replaces the last.
- A command has expired at its `until`, and not just after it.
- Both ends of a range are allowed. Of two conflicting ranges at one priority, the later wins.
- Releasing a command that isn't there does nothing.
- An extension drops nothing. If it finds a command expired, and the clock is set back before any decision does, that command stands until its old expiry.
- A group may be empty.

Holds:
- A switch that breaks a hold starts the next minimum time as any other does.
- A hold can keep a value after its command has expired or been released. The command itself is gone.
- A held level that a range set belongs to the source of the value that the range limited, or else to the fallback, and not to the range. So a lower range may still take it nearer to off. A saver (40) starts a pump at 20 by allowing 20 to 30, and then asks for 0. A schedule (10) that allows 0 to 5 then takes the held pump to 5.

Explanations:
- The answer includes its explanation, so `next_change` also names the expiry of an overridden command.
- A lower value is overridden even if it equals the winner's.
- A range at or below the winner's priority is obeyed if the value happens to be in it, and is otherwise overridden. It's never blamed.
- Of several ranges that rule a command out, the best one that ends at the picked value is blamed, or else the best of all. The picked value is the one before any hold.

Restarts:
- A write, a release or an extension that's accepted puts a board in use even if it changes no command, as with an empty group.
- A target that's added after a restore is new, even if its name was skipped. A later save has nothing of what was skipped.
- A target that's restored without a hold drops its running minimum time for good, even if the next restart gives the hold back.
- A saved 21.50 is read by a board of floats or of Decimals with three places. A whole-number board reads 80, and 80.0 up to 15 digits, but nothing with more places or an exponent.
- A saved number that's written as text has to match exactly, so a board of 128-bit whole numbers refuses "080". The order of a saved record's fields doesn't count.
