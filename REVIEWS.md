# Reviews

## 2027-01-08, at e4f46e0
One bug. I found no wrong decision, lost state or panic.

### Bug: a program that imports the package and writes to a board can't be released
**Input.** With PATH as this folder:
```sh
stet new app tool empty
cd app
stet add PATH home/ranked
# Put the README's "Start here" example, unchanged, in src/main.stet.
stet release
```
**The right answer** is a release in out/. SPEC.md asks for "a package that other programs import", and the only step that README.md gives before such a program's release is `stet accept`, if it saves a board.

**What it did.** It built nothing, on each of three tries:
```text
deps/home.ranked/core/board.stet:142:5: error: unproved: This index may be out of range, and `must only panic explicitly` covers it. This is in package `home/ranked`. Its author needs to fix it.
FAILED: 1 error. Nothing was built.
```
- The README's "Restarting" example fails in the same way, after `stet accept`.
- So does the program in slow/importer.sh, which also releases and extends commands. It gets three errors, at 142:5, 170:5 and 227:8.
- `stet build` and `stet prove --thorough` pass on the first example, and it runs correctly, so a user only finds out when shipping. `stet release` also passes in this project, and on its demo.
- An importer that uses just a lone `Target`, or only adds a board's targets and decides, is released.
- The last ticket didn't bring it in. The first example fails against d91c746, 54dc9d4 and 0b0e74e too.

### What else I tried
All of it was from a program that imports the package.
- Both of the README's whole programs print what it says.
- In 2,000 random runs of 300 calls, with ties, nested groups, extensions and the clock set back, boards of floats, tuples, lists and records were restarted after every call. They answered just as an Int board that never restarted.
- Saves brought back about 200,000 random values each of F64 and F32, the ends of Int, u64 and Moment, odd texts, a save inside a value, records and lengths of time. Values too large for another type of board were refused.
- 400,000 targets with 16 commands each were decided in 1 s, saved in 2.4 s and restored in 2.6 s. 30,000 tied, conflicting ranges on one target were written in 1.6 s, and decided in at most 0.3 s.

### Gaps for the owner to decide
README.md or NOTES.md gives each of these, so none is a bug, and the tickets have accepted several. I ran them on a pump with off at 0, a hold at priority 50 and minimum times of 10 minutes.
1. **One decision with a wrong clock has lasting effects.** Safety (90) caps Ann's 80 at 30 until minute 30. After a decision at 600, and the clock put right to 2, the cap is gone and the pump is at 80. A pump that stopped in that decision is held off until 610. After a restart with the clock at 1970, a released pump is held on until 2027.
2. **A source's value replaces its own range.** Safety allows the pump 0 to 30, and then asks its group for 20 until minute 5. At 5 there's no cap, and Ann gets 80.
3. **A change of set-up can end a rest.** A pump that stopped at 10 runs at 80 at minute 11 if a restart makes off 5, if one restart drops its hold and the next gives it back, or if the pump is added after `restore`.
4. **Reverse isn't held.** The schedule (10) takes the pump from 80 to -80 a minute after starting it.
5. **A tighter range can do less than a looser one.** During the minimum on time, a range of 0 to 0 at priority 50 leaves the pump at 80, and one of 0 to 1 takes it to 1.
6. **A held pump may run under a standing range.** One that a cap kept at 30 stays there, under a range of 50 to 100, when the cap's source asks for off.
7. **An old save brings back a released command,** and with it a pump that had stopped a minute before.
8. **A save can be forged.** With Ann's priority changed to 99 and a new checksum, she overrides safety. But a true save with a line break added is refused.
9. **An extension trusts its `now`.** A command until 10 that's written after a decision at 20, and extended for an hour with a `now` of 9, is obeyed at 21.

### What README.md calls proved
I read each sentence against its claims. Three said more than is proved, and are corrected:
- A restart was said not to switch a target early. That goes by the new off value, so it allows the first case of gap 3.
- An expired command was said never to come back. A save from before it expired brings it back, if the clock is set back too.
- A board was said to accept any save of its own type. That's proved of this version's saves, and is only tested for one that was stored earlier.

## 2027-01-08, a second review, at 2274697
Two more bugs, of which the second is small. I found no wrong decision or panic. The code hasn't changed since the review above, so its bug is still open.

### Bug 1: a program that restores a board of `(Int, F64)` can't be proved or released
**Input.** Make an app and add the package as above, put this in src/main.stet, and run `stet accept` and `stet release`.
```stet
import home/ranked { Board }

fn main() {
  var board = Board<(Int, F64)>.new()
  board.add_target("lamp", (0, 0.0))
  Console.print("{board.restore(board.save())}")
}
```
**The right answer** is a release in out/. README.md says that a board "of any other type that has `Json`" can be saved, and asks only for `stet accept` before the release.

**What it did.** It built no release. `stet prove` fails in the same way, with or without `--thorough`.
```text
deps/home.ranked/core/save.stet:142: not proved: no proof was found. The search got stuck where the function ends at line 152, on the path where `value == value` (refusal.stet:31).
  It couldn't prove `not @is_valid()` when `not result`.
  This is for `SavedTarget.is_sound<(Int, F64)>`.
```
- `stet build` passes, and the program prints `[]`, as it should.
- `stet prove` also fails for `(F64, F64)`, `(Bool, F64)`, `[F64; 3]`, `List<F64>`, and a record of a u8 hue and an F64 level.
- It passes for F64, F32, `(Int, Int)`, a record of one F64, and `(F64, Int)`, which is the only tuple that slow/importer.sh tries.
- It isn't the first review's bug, since this program never writes. It's released if the type is F64 or `(F64, Int)`, or if it saves without restoring.
- The last ticket didn't bring it in. It fails against d91c746 too.

### Bug 2: an i128 board refuses a saved number, and takes a saved text for one
**Input.** Save a `Board<Int>` whose lamp has the fallback 80, and a `Board<Text>` whose lamp has the fallback "80". Restore each into a `Board<i128>` that has a lamp.

**The right answer** is to read the first and refuse the second. NOTES.md says that another type of board reads a save "if it can hold every value just as it's written", and that a text is never a number, apart from the infinities.

**What it did.** It refused the first as `:unreadable_save`, and accepted the second, with the lamp's level at 80.

### What else I tried
All of it was from programs that import the package.
- I built it for JavaScript, and ran it against a model of my own: 3,000 random runs of 300 calls, with about 15,000 restarts into a different set-up. The times were in microseconds, and crossed the start of 1970. The names included the empty one, `__proto__`, a NUL and a byte-order mark. Every value, wait, next change, skipped name and extension agreed. There, 100,000 targets with 16 commands each were saved in 10 s and restored in 5 s.
- Saves of 1.2 GB, which is over the JSON library's `max_size`, were restored exactly. So were a text value of 40 MB and a list of five million numbers.
- Boards of dates, times of day, timestamps, Chars, bytes, arrays, ranged and distinct Ints, and the ends of i128 and `Decimal(18)` answered alike after a restart. A save with infinite ranges was restored exactly inside an HTTP server.
- I restored 23 saved values into 13 types of board each, which found bug 2.
- A NaN is refused inside a record, an array, a Box or a Frozen.
- An importer's `stet prove deps` passes. One that makes every call on a lone target of Bool, Text, F64 or `(Int, F64)` is released.
- The README's "Restarting" program follows a link to its save. It stops with an error if the link is broken, or if the save is cut short, which it leaves as it was.

### More gaps for the owner to decide
Each of these follows from README.md or NOTES.md, so I don't count it as a bug. The pump is set up as above.

10. **Changing a source's priority strands its commands.** Ann (30) asks for 80 with no expiry, and a restart makes her 25. `restore` skips nothing, `release_everywhere` does nothing, and her request for 0 is "overridden by Ann (30)". The pump is still at 80 ten hours later.
11. **A pump that joins a group escapes its cap.** Safety (90) allows the room 0 to 30, and a restart adds a second pump to it. When Ann asks the room for 80, the old pump runs at 30 and the new one at 80.
12. **A write that arrives late removes a cap.** Safety's 0 to 30 has no expiry. At minute 5 it writes a tighter 0 to 20, until minute 4. That's accepted, and the pump goes from 30 to Ann's 80.
13. **Two runs of the "Restarting" example at once can forget a stop.** With the pump on, I ran `off` and `on` together. In 57 of 100 tries, `off` printed 0 and a later `on` printed 80 during the rest. The README's limit on old saves covers this, but it doesn't say that only one run may use the file at a time.
14. **A range loses a tie, even if it's the later write.** Frost (90) asks for 80, and then safety (90) allows 0 to 0. The pump runs at 80.
15. **A target whose fallback is on gets no minimum on time at first.** With a fallback of 80, the first decision gives 80, and the schedule (10) stops the pump a minute later.
16. **A save has no units.** 90 s on a board of `time.Seconds` is restored as 90 ms on one of `time.Milliseconds`.
