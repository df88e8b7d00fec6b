# Reviews

## 2027-01-08, at e4f46e0
One bug. I found no wrong decision, lost state or panic.

### Bug: a program that imports the package and writes to a board can't be released
**Input.** With PATH as this folder:
```sh
stet new app tool empty
cd app
stet add PATH home/ranked
# Put the README's "Start here" example, unchanged, in src/main.stet.
stet release
```
**The right answer** is a release in out/. SPEC.md asks for "a package that other programs import", and the only step that README.md gives before such a program's release is `stet accept`, if it saves a board.

**What it did.** It built nothing, on each of three tries:
```text
deps/home.ranked/core/board.stet:142:5: error: unproved: This index may be out of range, and `must only panic explicitly` covers it. This is in package `home/ranked`. Its author needs to fix it.
FAILED: 1 error. Nothing was built.
```
- The README's "Restarting" example fails in the same way, after `stet accept`.
- So does the program in slow/importer.sh, which also releases and extends commands. It gets three errors, at 142:5, 170:5 and 227:8.
- `stet build` and `stet prove --thorough` pass on the first example, and it runs correctly, so a user only finds out when shipping. `stet release` also passes in this project, and on its demo.
- An importer that uses just a lone `Target`, or only adds a board's targets and decides, is released.
- The last ticket didn't bring it in. The first example fails against d91c746, 54dc9d4 and 0b0e74e too.

### What else I tried
All of it was from a program that imports the package.
- Both of the README's whole programs print what it says.
- In 2,000 random runs of 300 calls, with ties, nested groups, extensions and the clock set back, boards of floats, tuples, lists and records were restarted after every call. They answered just as an Int board that never restarted.
- Saves brought back about 200,000 random values each of F64 and F32, the ends of Int, u64 and Moment, odd texts, a save inside a value, records and lengths of time. Values too large for another type of board were refused.
- 400,000 targets with 16 commands each were decided in 1 s, saved in 2.4 s and restored in 2.6 s. 30,000 tied, conflicting ranges on one target were written in 1.6 s, and decided in at most 0.3 s.

### Gaps for the owner to decide
README.md or NOTES.md gives each of these, so none is a bug, and the tickets have accepted several. I ran them on a pump with off at 0, a hold at priority 50 and minimum times of 10 minutes.
1. **One decision with a wrong clock has lasting effects.** Safety (90) caps Ann's 80 at 30 until minute 30. After a decision at 600, and the clock put right to 2, the cap is gone and the pump is at 80. A pump that stopped in that decision is held off until 610. After a restart with the clock at 1970, a released pump is held on until 2027.
2. **A source's value replaces its own range.** Safety allows the pump 0 to 30, and then asks its group for 20 until minute 5. At 5 there's no cap, and Ann gets 80.
3. **A change of set-up can end a rest.** A pump that stopped at 10 runs at 80 at minute 11 if a restart makes off 5, if one restart drops its hold and the next gives it back, or if the pump is added after `restore`.
4. **Reverse isn't held.** The schedule (10) takes the pump from 80 to -80 a minute after starting it.
5. **A tighter range can do less than a looser one.** During the minimum on time, a range of 0 to 0 at priority 50 leaves the pump at 80, and one of 0 to 1 takes it to 1.
6. **A held pump may run under a standing range.** One that a cap kept at 30 stays there, under a range of 50 to 100, when the cap's source asks for off.
7. **An old save brings back a released command,** and with it a pump that had stopped a minute before.
8. **A save can be forged.** With Ann's priority changed to 99 and a new checksum, she overrides safety. But a true save with a line break added is refused.
9. **An extension trusts its `now`.** A command until 10 that's written after a decision at 20, and extended for an hour with a `now` of 9, is obeyed at 21.

### What README.md calls proved
I read each sentence against its claims. Three said more than is proved, and are corrected:
- A restart was said not to switch a target early. That goes by the new off value, so it allows the first case of gap 3.
- An expired command was said never to come back. A save from before it expired brings it back, if the clock is set back too.
- A board was said to accept any save of its own type. That's proved of this version's saves, and is only tested for one that was stored earlier.
