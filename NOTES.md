# Notes

## Open questions
Should a whole-number board read a saved 80.00 as 80? The rule for reading a saved value, at the end of this page, says yes, since only the spelling differs. But it has always been refused, and the ticket that gave the rule also says that every refusal is unchanged, so it still is. Such a board reads 80, and 80.0 up to 15 digits, but nothing with more places or an exponent. To follow the rule fully, `read_value` would try the normalized text when the saved one fails.

## Rules that must always hold
1. The highest command still standing decides. When I release mine, the best one left takes over, and nobody else's is touched.
2. A command that has expired never comes back.
3. My equipment is never switched before its minimum on or off time is up, except by a priority declared above the hold.
4. A range set from above limits every value commanded below it. While a switch is waiting, this gives way to rule 10.
5. If I sleep until the moment that I'm given, I miss no change.
6. I'm told truly who is overridden, and by whom.
7. A group command reaches every member and no other target. If it's refused, it changes nothing.
8. While a switch is waiting, my equipment's level only moves if a standing range rules out the level that it has.
9. A command that has expired or been released never moves my equipment again.
10. While a switch is waiting, my equipment's level only ever moves toward off.
11. While a switch is waiting, the level is inside every range set above the hold.
12. With the same set-up, a restored board answers all later writes, releases, extensions and decisions just as the saved one would have.
13. A restart never cuts short a running minimum time on a target that still has a hold.
14. A refused restore changes nothing.
15. No text that I restore crashes my program, or brings in a command that a write would refuse.
16. Extending changes no other source's command, and nobody's place in a tie.
17. Extending never makes a command end sooner.
18. A refused extension changes nothing.
19. A program that uses the package as the README says can be proved and released, whichever calls it makes and whatever type of value it holds.
20. Two runs of the README's example never make it forget a stop that it has printed.

## Other rules
- A hold wins over a range that isn't above it. The range still limits the held value if it's above that value's source or the present winner, but never takes it to off, through off or further from off.
- A held level stays when its cap goes, even if a lower range rules that level out. Say that a range of 0 to 30 keeps a pump at 30, against a lower range of 50 to 100. Whether the first expires during a wait, or is replaced by a request for off, the pump stays at 30 for as long as the switch waits.
- A range that may not take a held level further from off still wins a conflict with a lower range. A pump that's held at 30 stays there under a range of 60 to 100, though a lower one allows 0 to 10.
- A held level that a range set belongs to the source of the value that the range limited, or else to the fallback, and not to the range. So a lower range may still take it nearer to off. A saver (40) starts a pump at 20 by allowing 20 to 30, and then asks for 0. A schedule (10) that allows 0 to 5 then takes the held pump to 5.
- Going straight into reverse isn't a switch, so no hold delays it.
- A minimum time starts at the decision that reports the switch, so a caller who is late never shortens it.
- A group command is written to each member, and replaces what that source had there.
- A new target starts with no hold running, so a program that restarts without restoring forgets any hold that it had.
- A command has expired at its `until`, and not just after it.
- A source has one command on a target, so its value replaces its range. One that's written already expired still replaces the last.
- Releasing a command that isn't there does nothing.
- To an extension, a command that has expired by its present moment is no command, even if no decision has dropped it yet (rule 2). It gets no more time, and its target isn't returned.
- An extension drops nothing. If it finds a command expired, and the clock is set back before any decision does, that command stands until its old expiry.
- Both ends of a range are allowed. Of two conflicting ranges at one priority, the later wins.
- A switch that breaks a hold starts the next minimum time as any other does.
- A hold can keep a value after its command has expired or been released. The command itself is gone.
- The answer includes its explanation, so `next_change` also names the expiry of an overridden command.
- A lower value is overridden even if it equals the winner's.
- A range at or below the winner's priority is obeyed if the value happens to be in it, and is otherwise overridden. It's never blamed.
- Of several ranges that rule a command out, the best one that ends at the picked value is blamed, or else the best of all. The picked value is the one before any hold.
- A group may be empty.
- A write, a release or an extension that's accepted puts a board in use even if it changes no command, as with an empty group. One that's refused doesn't.
- A target that's added after a restore is new, even if its name was skipped. A later save has nothing of what was skipped.
- A target that's restored without a hold drops its running minimum time for good, even if the next restart gives the hold back.
- After a restart with a new off value, that value says what a switch is. A pump that's resting at 0 may go straight to 80 if off is now 5, since both count as on.
- A board reads a saved value just if it would write that value in the same way, apart from how a number is spelled, and otherwise refuses the save. So 21.50 can be read with three places or as a float, but not as a whole number. A number that's written as text has to match exactly, so a board of 128-bit whole numbers refuses "080". The order of a record's fields doesn't count. The open question above is the one exception.
