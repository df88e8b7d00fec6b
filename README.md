# ranked
This Stet package picks the effective value of a setting when several sources command it. A schedule, an automation and a person may all want to set the same light or valve. Each writes a value or an allowed range at its priority, perhaps with an expiry. The package says what every target should be, who is overridden, and when to ask again, and it keeps minimum on and off times.

It has no clock and does no I/O. You pass the time in, and send the values to your devices.

## Start here
Add it to your project with `stet add PATH home/ranked`, where PATH is this folder. A *board* holds your *targets*, which are the settings to control. *Sources* write commands to them, and a larger priority outranks a smaller one. A target may have a *hold*, which gives its minimum on and off times.

```stet
import home/ranked { Board, Hold, Source }

const schedule = Source { name: "schedule", priority: 10 }
const ann = Source { name: "Ann", priority: 30 }
const saver = Source { name: "energy saver", priority: 40 }

fn main() {
  var board = Board<Int>.new()
  board.add_target("lamp", fallback: 0)
  board.add_target("fan", fallback: 0, hold: Hold { off: 0, priority: 50, min_on: 5m })
  board.add_group("kitchen", ["lamp", "fan"])

  now = Clock.now()
  board.write("kitchen", schedule, :value(30))
  board.write("lamp", ann, :value(100))
  board.write("lamp", saver, :range(0, 70))
  board.write("fan", ann, :value(60), until: now + 10m)

  report = board.decide(now)
  Console.print("lamp: {report.decisions["lamp"]}")
  Console.print("fan: {report.decisions["fan"].value}")
  if report.next_change is some(next) { Console.print("decide again in {next - now}") }
}
```
That prints:
```text
lamp: 70
  energy saver (40) allows 0 to 70: obeyed
  Ann (30) asks for 100: limited by energy saver (40)
  schedule (10) asks for 30: overridden by Ann (30)
fan: 60
decide again in 600s
```

**Call `decide` after you write, release, extend or restore, and again at `next_change`, and apply what it returns.** Targets only switch in `decide`, and their minimum times count from that call. To look ahead without committing, decide on a copy of the board. [demo/main.stet](demo/main.stet) runs that loop through an evening in a greenhouse.

**A new target is taken to be at its fallback, with no minimum time running.** So a pump whose fallback is 80 counts as on already, and a command for off stops it at once. A program that starts again forgets any running time, unless it [restores a save](#restarting).

## Calls
A `Board<V>` holds values of one ordered type, such as Int, Bool, F64 or a Decimal.

| Call | What it does |
|-|-|
| `add_target(name, fallback, hold)` | Adds a target, which takes the fallback when nobody commands a value. The hold is optional. |
| `add_group(name, members)` | Names a fixed set of targets and earlier groups. |
| `write(name, source, demand, until)` | Writes `:value(v)` or `:range(low, high)` to a target or a group, in place of that source's last command there. The expiry is optional. |
| `release(name, source)` | Withdraws that source's command from a target or a group. |
| `release_everywhere(source)` | Withdraws all of its commands. |
| `extend(name, source, now, length)` | Makes that source's command on a target or a group last for at least `length` from `now`. Returns the Set of the targets reached where it has a command that hasn't expired. |
| `decide(now)` | Returns a `Decision` for every target, and the earliest `next_change`. |
| `save()` | Returns every target's state as one line of text, and changes nothing. |
| `restore(text)` | Gives a board that's just been set up the state in a save, and returns the names that it skipped. |
| `has(name)`, `targets_of(name)` | Say whether a name is in use, and which targets it reaches. |

A `Decision` has the `value`, the `winner`, its own `next_change`, and `held_until` if a switch is waiting. Its `standings` list each command, from the best down, as `:obeyed`, `:overridden(by)`, `:limited(by)` or `:waiting`.

A call fails with a `Refusal`, and changes nothing, if it's given an unknown or taken name, a backward range, a NaN or a negative minimum time.

`decide` visits every command, which took 0.15 s for 100,000 targets with 16 each. To decide one target at a time, or mix value types, keep a `Target<V>.new(fallback, hold)` for each. It has `write`, `release`, `extend` and `decide`, without the name. Its `extend` returns true or false.

## Giving a command more time
`extend` moves the expiry of a value or a range, whether or not it's obeyed. The command keeps what it asks for, and its place in a tie, which a new write would win. It's never shortened: one that was going to last longer keeps its expiry, one with no expiry still has none, and a length of zero or less moves nothing. Those targets are all returned.

**A command that has expired by `now` can't be extended,** even if you haven't decided since. Its target is left alone and isn't returned, like one where the source has no command. You can write afresh to those:

```stet
extended = board.extend("kitchen", ann, now, 10m)
for name in board.targets_of("kitchen").difference(extended) {
  board.write(name, ann, :value(100), until: now + 10m)
}
```
An extension decides nothing, and leaves levels and running minimum times alone. The next decision shows the new expiry, and so does a save.

## Restarting
Set the board up as usual, and restore the last save before you write, release, extend or decide. Neither `save` nor `restore` takes a time or decides anything.

A board can be saved if its values are Int, Bool, Text, F64, a Decimal or any other type that has `Json`. Other boards have every call but these two. **A program that saves a board has to run `stet accept` before its next release.**

```stet
import home/ranked { Board, Hold, Source }
import io
import system { Stdout }

const schedule = Source { name: "schedule", priority: 10 }

fn main() {
  var board = Board<Int>.new()
  board.add_target("pump", fallback: 0, hold: Hold { off: 0, priority: 50, min_off: 10m })

  _lock = io.lock("board.lock")  // Another run waits here until this one ends.
  if io.exists("board.save") {
    skipped = board.restore(io.read_text("board.save"))
    for name in skipped { Log.line("{name} is no longer a target") }
  }

  wanted = if Env.args() is ["on"] { 80 } else { 0 }
  board.write("pump", schedule, :value(wanted))
  report = board.decide(Clock.now())
  io.save("board.save", board.save())  // This has to come before the pump is told.
  Console.print("pump: {report.decisions["pump"].value}")
  _ = Stdout.flush()  // The pump has to be told before the lock is let go.
}
```
Run with `on`, `off` and then `on` again, that prints 80, 0 and 0, since the pump is still resting. If your package.stet has `limits`, they need `may edit board.save, board.lock`.

**Only one program may use a stored save at a time, from reading it until its values are applied.** Otherwise one can save over another's stop, or apply an older level after it. The package does no I/O, so the lock is up to you. Lock a separate file, as above, since saving replaces the save's own.

**Save after every `decide`, and store the text before you apply its values.** Then no switch reaches your equipment that a restart could forget. Save after a write, a release or an extension too, if you won't be deciding at once. Store the text exactly, with no line break added.

A save has each target's commands, with their expiries and their order, the level that its last decision gave and whose that is, and the end of any running minimum time. Restoring gives those to the target of the same name. The new board's fallbacks, holds, groups and order of targets stand.
- A target that isn't in the save stays new, even if it has joined a group that was commanded.
- A saved name that's now unused, or is a group's, is skipped. Those are returned in the saved board's order.
- The equipment is taken to be at the saved level, so deciding on that level again isn't a switch. For a target that was never decided, that's the fallback that it had.
- A running minimum time keeps its saved end, and new times count from the next switch. A hold's new priority or off value applies at once. A target that has lost its hold never waits, and one that has gained a hold has no time running.
- The first decision drops what expired while the program was down, and ends any minimum time that's up.

A board of 100,000 targets with 16 commands each makes 185 MB of text, which took 0.8 s to save and as long to restore.

A restore that's refused changes nothing. If both of these apply, it fails with the first.

| `Refusal` | When |
|-|-|
| `:already_in_use` | The board has accepted a write, a release of either kind, an extension, a decision or a restore. |
| `:unreadable_save` | The text is empty, cut short or changed, or its values can't be read as this board's type. |

## How a value is picked
1. The value with the largest priority wins. In a tie, the latest write does.
2. Every range at a strictly higher priority limits that value, and every range limits the fallback. They apply from the lowest up, so if two don't overlap, the higher one wins, at its end nearest the other.
3. If that would switch the target on or off before its `Hold`'s `min_on` or `min_off` is up, it keeps the value that its last decision gave. Only a value or a range strictly above the hold's `priority` can switch it sooner. Every value but `off` counts as on, so a change of level is never held.
4. While that switch waits, standing ranges may still take the held value nearer to `off`. If they'd take it further from `off`, it stays where it is. It doesn't go back if a range then expires, or is released, widened or outranked, even if the command that first set it still stands. Once no switch is waiting, the value is picked as usual.

So **a held pump may run under the low end of a standing range** that has lost to a request for off. There, the rule that a range limits every value below it gives way to the hold. A range that rules out off, and hasn't lost, ends the wait, so it raises the level at once.

## Limits
- **Going straight into reverse isn't a switch,** since every value but `off` counts as on. Any source that wins can take a motor from 80 to -80 during its minimum on time, with no time off between.
- **A hold goes by the clock that you pass to `decide`.** A clock that's set back lengthens a running hold by as much, and one that's set forward shortens it or ends it.
- **The same name at two priorities is two sources.** If you move Ann from 30 to 25, a restore brings back her commands at 30, with no warning. They override her new ones, and releasing her at 25 leaves them standing. To clear them, call `board.release_everywhere(Source { name: "Ann", priority: 30 })` after `restore` and before you decide. Then write again any that she should keep.
- **An old save knows nothing of later calls.** Restoring it loses the writes, extensions and switches since, with their minimum times, and brings back commands that have been released.
- **A board can't know if equipment moved while the program was down.** It takes a pump to be at its saved level, even if the pump lost power, or the program stopped between saving a switch and applying it.
- **`save` panics on a value that's nested more than 256 levels deep,** as in a type that contains itself, since that couldn't be read back.
- **A save has no units.** If a board of `time.Seconds` saves 90 seconds, a board of `time.Milliseconds` restores 90 milliseconds, with no warning.
- **A save doesn't name its type, so numbers that are written as text can pass for text, and the reverse.** A board only reads a value that it would write in the same way, apart from how a number is spelled. An i128 is written as text, so an i128 board and a Text board read each other's "80", and both refuse an Int board's 80. A float's "Infinity" and "-Infinity" are texts too. An Int board refuses a Decimal's 80.00, though a Decimal board reads its 80.
- **A save's checksum shows damage, and not forgery.** Anyone who can write to where you keep it can give any command.

## What's proved
Stet's prover checks these for every command and moment, on boards and lone targets whose values are Int, Bool, Text or `Decimal(2)`:
- The best command that still stands wins, and the ranges above it limit its value, unless a minimum time is holding the target.
- Nothing switches on or off before its minimum time is up, unless a command above the hold forces it to, or a restart removes the hold or changes its `off`. While a switch waits, the level only moves toward off.
- Once a decision has seen a command expire, it never comes back, unless you restore an older save.
- You're told truly who is overridden, and time alone changes nothing before `next_change`.
- A group command reaches just that group's members, an extension shortens nothing, and a refused call changes nothing.
- With the same set-up, a restored target is identical to the saved one.

[The proofs in detail](#the-proofs-in-detail) gives the exact terms of each, and [Limits](#limits) says what to watch for.

## What's only tested
Boards of Int, Bool, Text, `Decimal(2)` and F64 are run against an independent model, through every call that changes a board, with the clock set back, and with restarts that may change the set-up. That and the examples are all that check:
- Everything about F64 values, including that a NaN is refused. For a type that isn't proved, `decide` checks on every call that a limited command has a range to blame. Other types get only a few examples: each call works, a NaN inside a tuple, an array, a list or a record is refused, and a board works if its values can't be saved.
- That a save is refused if it's cut short, has a character changed or has values that don't fit the board's type, and that Stet's JSON reader doesn't panic on it.
- That a save from an earlier version of the package, or from a board of another type that writes its values in the same way, is read.
- Which `Refusal` a call other than `restore` fails with, and the text that a refusal or a decision prints.

Scripts in test/ release this page's two programs, and another that makes every call on 21 types of value. They also check that a program that imports the package has none of the package's claims to prove, so its type of value can't fail a proof. That runs of the "Restarting" example take turns is only tested, by starting several at once.

## The proofs in detail
These hold for the four types under [What's proved](#whats-proved). A *switch* is a move to or from the hold's `off` value, so going into reverse isn't one. Times go by the clock that you pass in. What's said of a target holds on a board or alone.

Of picking a value:
- The winner is the best value that hasn't expired or been released. With no switch waiting, the target gets that value, moved no further than a range above the winner makes it go.
- With no switch waiting, the value is inside every range above the winner. Where two of those don't overlap, the better one wins, and the value stays as near to the other as it allows.
- A value only ever moves to the fallback, to what a standing command asks for, or to the end of a standing range. So it never moves to a level that only an expired or released command asked for.
- A write or a release leaves other sources' commands and a running minimum time alone.
- Once `decide` has seen a command expire, it never comes back, even if the clock is set back. That doesn't cover restoring a save from before that decision.
- The standings list each standing command once, from the best down, with its true status. An overridden command names the winner. A limited one names a better range, above the winner, that allows nothing that it asks for. [NOTES.md](NOTES.md) says which, if there are several.
- `next_change` is the first expiry or the end of a wait, and is always in the future. With no write, release or extension, the decision stays the same until then.
- `decide` never panics.

Of minimum times:
- A target doesn't switch before its minimum time is up, unless a command above the hold forces it to. To force it on, the command has to rule out off. To force it off, the command has to rule out every level in the direction that it's running.
- A hold only delays a switch. It never outlasts its time, or keeps out a command above it.

While a switch is waiting:
- The value only ever moves toward off, and it's inside every range above the hold.
- It only moves if a standing range rules out the last decision's value, and then it goes to the end of a standing range.
- A range that isn't above the hold limits it too, if the range is above the present winner or the source of the held value. Such a range is ignored if it would switch the target, or take it through off.
- The ranges move it no further than they must, and of two that conflict the better one wins. If they'd take it further from off, it stays where it is.

Of an extension:
- It moves that source's expiry to `now + length`, if the command hasn't expired by `now` and was going to end sooner. Nothing else changes, so no command is shortened or loses its place in a tie.
- It answers yes just if the source has a command that hasn't expired by `now`.
- A decision at that moment has the winner that it would have had without the extension, and no expired command is brought back.

Of a board:
- Through any run of calls other than `restore`, each target gives the same decisions as a lone one that got just the calls that reach it. No target or group is lost.
- A new group reaches just the targets that its members do, and that never changes. A write, a release or an extension reaches each of those and no others, and `release_everywhere` reaches every target. An extension returns just the ones that would answer yes alone.
- A report has each target's own decision, in the order that they were added. Its `next_change` is the earliest of theirs, and no decision changes before then unless you write, release or extend.
- Adding a target or a group, writing, releasing, extending and deciding never panic.
- Apart from `restore`, a call is refused just if it's given an unknown or taken name, a backward range or a negative minimum time, and it then changes nothing.

Of a restart:
- A board that isn't in use accepts any save that this version of the package made from a board of the same type.
- A board that's in use refuses every text as `:already_in_use`, and just the calls listed under [Restarting](#restarting) put it in use. A refused restore changes nothing.
- A target with the same name, fallback and hold is identical to the saved one after a restore. So with the same set-up, later calls start from just the state that they would have.
- Whatever the set-up, each target gets the commands and level that were saved under its name, and the running minimum time if it has a hold. Nothing else about any target or group changes. The skipped names are just the saved ones that aren't targets, in order.
- If a target still has a hold and its saved minimum time isn't up, the first decision neither switches it nor changes that time, unless a command above the new hold stands. The new hold's `off` says what a switch is, so **changing `off` can let a resting pump start at once.**
- No text, however it was made, brings in a backward range, commands out of order or two from one source. So what's proved of deciding holds after any restore.

If you write proofs of your own, note that these claims are about a target or a board that `is_sound()`. It's proved that a new one is, and that every call keeps it so, but your proof has to carry that fact too.
