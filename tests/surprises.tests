// Answers that follow from the rules, but that a caller might not expect.
import ranked { Board, Hold }
import time
import ./helpers { ann, bob, minute, safety, schedule, statuses, ten_minutes }
import ./room { decide, expect_pump, new_room }

test "a new target is at its fallback, with no minimum time running" {
  var board = Board<Int>.new()
  board.add_target("pump", 80, ten_minutes)
  expect_pump(edit board, at: 0, value: 80)
  board.write("pump", schedule, :value(0))
  expect_pump(edit board, at: 1, value: 0)
  board.release("pump", schedule)
  expect_pump(edit board, at: 2, value: 0, held_until: 11)
  expect_pump(edit board, at: 11, value: 80)
}

test "a source's value for a group replaces its range on a member for good" {
  var board = new_room()
  board.write("pump", ann, :value(80))
  board.write("pump", safety, :range(0, 30))
  expect_pump(edit board, at: 0, value: 30)
  board.write("room", safety, :value(20), until: minute(5))
  for name in ["pump", "lamp"] { expect decide(edit board, name, 1).value == 20 }

  expect decide(edit board, "lamp", 5).value == 0
  pump = decide(edit board, "pump", 5)
  expect pump.value == 80 and statuses(pump) == [(ann, :obeyed)]
}

test "an extended range still loses to a later one at its priority" {
  var board = new_room()
  board.write("lamp", schedule, :value(50))
  board.write("lamp", ann, :range(0, 10), until: minute(10))
  board.write("lamp", bob, :range(80, 100), until: minute(8))
  expect decide(edit board, "lamp", 0).value == 80
  expect board.extend("lamp", ann, minute(1), 19m).keys() == ["lamp"]

  tied = decide(edit board, "lamp", 1)
  expect tied.value == 80
  expect statuses(tied) == [(bob, :obeyed), (ann, :limited(bob)), (schedule, :limited(bob))]
  capped = decide(edit board, "lamp", 8)
  expect capped.value == 10 and capped.next_change == minute(20)
  expect decide(edit board, "lamp", 20).value == 50
}

test "a hold that starts while the clock is ahead keeps its end when the clock is set back" {
  var board = new_room()
  board.write("pump", schedule, :value(80))
  expect_pump(edit board, at: 0, value: 80)
  board.write("pump", ann, :value(0))
  expect_pump(edit board, at: 600, value: 0)
  board.release("pump", ann)
  expect_pump(edit board, at: 2, value: 0, held_until: 610)
  expect statuses(decide(edit board, "pump", 2)) == [(schedule, :waiting)]
  expect_pump(edit board, at: 610, value: 80)
}

test "an old save brings back a released command, and knows nothing of a later stop" {
  var board = new_room()
  board.write("pump", ann, :value(80))
  expect_pump(edit board, at: 0, value: 80)
  text = board.save()
  board.release("pump", ann)
  expect_pump(edit board, at: 10, value: 0)

  var restored = new_room()
  expect restored.restore(text) == []
  expect_pump(edit restored, at: 11, value: 80)
  expect statuses(decide(edit restored, "pump", 11)) == [(ann, :obeyed)]
}

test "a restart with a new off value lets a resting pump start" {
  var board = new_room()
  board.write("pump", schedule, :value(80))
  expect_pump(edit board, at: 0, value: 80)
  board.write("pump", ann, :value(0), until: minute(11))
  expect_pump(edit board, at: 10, value: 0)
  expect_pump(edit board, at: 11, value: 0, held_until: 20)

  var restored = new_room(Hold { ..ten_minutes, off: 5 })
  expect restored.restore(board.save()) == []
  expect_pump(edit restored, at: 12, value: 80)
}

test "looking ahead on a copy expires no command and starts no minimum time" {
  var board = new_room()
  board.write("pump", schedule, :value(80), until: minute(5))
  var ahead = copy board
  expect_pump(edit ahead, at: 0, value: 80)
  expect_pump(edit ahead, at: 20, value: 0)

  expect_pump(edit board, at: 3, value: 80)
  expect_pump(edit board, at: 5, value: 80, held_until: 13)
}

test "a save has no units, so 90 seconds is restored as 90 milliseconds" {
  var seconds = Board<time.Seconds>.new()
  seconds.add_target("timer", time.Seconds(90s))
  var restored = Board<time.Milliseconds>.new(), expected = Board<time.Milliseconds>.new()
  restored.add_target("timer", time.Milliseconds(0ms))
  expected.add_target("timer", time.Milliseconds(90ms))
  expect restored.restore(seconds.save()) == []
  expect restored.save() == expected.save()
}
