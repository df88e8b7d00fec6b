// Giving a command more time.
import ranked { Decision, Source, Target }
import ./helpers { ann, bob, minute, saver, schedule, statuses }
import ./room { decide, expect_pump, new_room }

fn expect_decision(decision: Decision<Int>, value: Int, next_change: Int?) {
  expect (decision.value, decision.next_change) == (value, next_change.map(minute))
}

test "a lone target's command keeps its place in a tie when it's extended" {
  var lamp = Target<Int>.new(0)
  lamp.write(ann, :value(100), until: minute(10))
  lamp.write(bob, :value(60), until: minute(15))
  expect lamp.decide(minute(0)).value == 60
  expect lamp.extend(ann, minute(5), 20m)
  expect not lamp.extend(saver, minute(5), 20m)

  tied = lamp.decide(minute(5))
  expect_decision(tied, value: 60, next_change: 15)
  expect statuses(tied) == [(bob, :obeyed), (ann, :overridden(bob))]
  expect_decision(lamp.decide(minute(15)), value: 100, next_change: 25)
  expect_decision(lamp.decide(minute(25)), value: 0, next_change: none)
}

test "a command can be extended up to its expiry, and not at it" {
  var lamp = Target<Int>.new(0)
  lamp.write(ann, :value(100), until: minute(10))
  expect not lamp.extend(ann, minute(10), each(-5m, 0m, 10m))
  expect lamp.commands[0].until == minute(10)
  expect lamp.extend(ann, minute(10) - 1us, 10m)
  expect lamp.commands[0].until == minute(20) - 1us
}

test "a length of zero or less moves nothing" {
  var lamp = Target<Int>.new(0)
  lamp.write(ann, :value(100), until: minute(10))
  expect lamp.extend(ann, minute(9), each(0s, -1us, -1h, Duration.from_ms(Int.min_value())))
  expect_decision(lamp.decide(minute(9)), value: 100, next_change: 10)
}

test "an extended command expires that long after the present moment" {
  var board = new_room()
  board.write("lamp", schedule, :value(30))
  board.write("lamp", ann, :value(100), until: minute(10))
  expect decide(edit board, "lamp", 0).value == 100
  expect board.extend("lamp", ann, minute(8), 10m).keys() == ["lamp"]
  expect_decision(decide(edit board, "lamp", 8), value: 100, next_change: 18)
  expect decide(edit board, "lamp", 10).value == 100
  expect decide(edit board, "lamp", 18).value == 30
}

test "more time doesn't take the lamp back from a later write" {
  var board = new_room()
  board.write("lamp", ann, :value(100), until: minute(10))
  board.write("lamp", bob, :value(60), until: minute(15))
  expect decide(edit board, "lamp", 0).value == 60
  expect board.extend("lamp", ann, minute(5), 20m).keys() == ["lamp"]

  tied = decide(edit board, "lamp", 5)
  expect_decision(tied, value: 60, next_change: 15)
  expect statuses(tied) == [(bob, :obeyed), (ann, :overridden(bob))]
  expect_decision(decide(edit board, "lamp", 15), value: 100, next_change: 25)
  expect decide(edit board, "lamp", 25).value == 0
}

test "a range can be extended, and no command is shortened" {
  var board = new_room()
  board.write("lamp", schedule, :value(100))
  board.write("lamp", saver, :range(0, 70), until: minute(30))
  expect decide(edit board, "lamp", 0).value == 70
  expect board.extend("lamp", saver, minute(5), 10m).keys() == ["lamp"]
  expect board.extend("lamp", schedule, minute(5), 10m).keys() == ["lamp"]
  expect_decision(decide(edit board, "lamp", 5), value: 70, next_change: 30)
  expect board.extend("lamp", saver, minute(25), 10m).keys() == ["lamp"]
  expect_decision(decide(edit board, "lamp", 25), value: 70, next_change: 35)
  expect board.extend("lamp", saver, minute(26), -5m).keys() == ["lamp"]
  expect_decision(decide(edit board, "lamp", 26), value: 70, next_change: 35)
  expect_decision(decide(edit board, "lamp", 35), value: 100, next_change: none)
}

test "extending a group returns just the members where the source has a command" {
  var board = new_room()
  board.write("pump", ann, :value(80), until: minute(20))
  board.write("lamp", ann, :value(40), until: minute(5))
  _ = board.decide(minute(0))
  expect board.extend("room", ann, minute(4), 8m).keys().sorted() == ["lamp", "pump"]
  both = board.decide(minute(4)).decisions
  expect_decision(both["pump"], value: 80, next_change: 20)
  expect_decision(both["lamp"], value: 40, next_change: 12)

  board.release("lamp", ann)
  expect board.extend("room", ann, minute(6), 30m).keys() == ["pump"]
  report = board.decide(minute(6))
  expect_decision(report.decisions["pump"], value: 80, next_change: 36)
  expect report.decisions["lamp"].value == 0 and report.decisions["lamp"].standings.is_empty()

  expect board.extend("room", bob, minute(7), 60m).is_empty()
  expect board.extend("room", Source { name: "Ann", priority: 31 }, minute(7), 60m).is_empty()
  expect board.decide(minute(7)) == report
}

test "an extension leaves a running minimum time alone" {
  var board = new_room()
  board.write("pump", ann, :value(80), until: minute(3))
  expect_pump(edit board, at: 0, value: 80)
  expect board.extend("pump", ann, minute(2), 4m).keys() == ["pump"]

  running = decide(edit board, "pump", 2)
  expect_decision(running, value: 80, next_change: 6)
  expect running.held_until is none
  expect_pump(edit board, at: 6, value: 80, held_until: 10)
  expect_pump(edit board, at: 10, value: 0)
}

test "a save has the new expiry, and only an accepted extension puts a board in use" {
  var saved = new_room()
  saved.write("lamp", ann, :value(100), until: minute(10))
  _ = saved.decide(minute(0))
  expect saved.extend("lamp", ann, minute(8), 10m).keys() == ["lamp"]
  text = saved.save()

  var board = new_room()
  expect board.extend("attic", ann, minute(8), 10m) fails :unknown_name("attic")
  expect board.restore(text) == []
  expect_decision(decide(edit board, "lamp", 12), value: 100, next_change: 18)

  var used = new_room()
  used.add_group("empty", [])
  expect used.extend(each("lamp", "empty"), ann, minute(12), each(10m, 0m)).is_empty()
  expect used.restore(text) fails :already_in_use
}

test "a command that has expired isn't brought back, though no decision has dropped it" {
  var board = new_room()
  board.write("room", ann, :value(80), until: minute(5))
  _ = board.decide(minute(0))
  before = board.save()
  expect board.extend("room", ann, minute(7), 30m).is_empty()
  expect board.save() == before
  expect decide(edit board, "lamp", 7).value == 0
  expect_pump(edit board, at: 7, value: 80, held_until: 10)

  // The hold keeps Ann's level, but not her command.
  expect board.extend("room", ann, minute(8), 30m).is_empty()
  expect_pump(edit board, at: 10, value: 0)
}

test "an extension that's as good as forever doesn't overflow, and can be saved" {
  var saved = new_room(), board = new_room()
  saved.write("lamp", ann, :value(100), until: minute(10))
  forever_more = Duration.from_ms(Int.max_value())
  expect saved.extend("lamp", ann, minute(8), forever_more).keys() == ["lamp"]
  expect board.restore(saved.save()) == []
  expect decide(edit board, "lamp", 9_000_000_000).value == 100
}
