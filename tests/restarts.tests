// When a board can be restored, and what it does afterward.
import json { Json }
import ranked { Board, Hold, Source }
import ./helpers { Celsius, ann, bob, minute, safety, saver, schedule, statuses, ten_minutes }
import ./room { decide, expect_pump, new_room, room_with_capped_lamp }

fn restart(edit board: Board<Int>, pump_hold: Hold<Int>? = ten_minutes) {
  text = board.save()
  board = new_room(pump_hold)
  expect board.restore(text) == []
}

test "an override and a resting time both outlast a restart" {
  var board = new_room()
  board.write("pump", schedule, :value(80))
  expect_pump(edit board, at: 0, value: 80)
  board.write("pump", ann, :value(0), until: minute(14))
  expect_pump(edit board, at: 10, value: 0)
  restart(edit board)

  resting = decide(edit board, "pump", 12)
  expect resting.value == 0 and resting.held_until is none and resting.next_change == minute(14)
  waiting = decide(edit board, "pump", 14)
  expect waiting.value == 0 and waiting.held_until == minute(20)
  expect statuses(waiting) == [(schedule, :waiting)]
  expect_pump(edit board, at: 20, value: 80)
}

test "a tie keeps its order, and an expired range stays gone, through several restarts" {
  var board = room_with_capped_lamp()
  restart(edit board)
  capped = decide(edit board, "lamp", 4)
  expect capped.value == 70
  expect statuses(capped) == [
    (saver, :obeyed),
    (ann, :limited(saver)),
    (bob, :overridden(ann)),
    (schedule, :overridden(ann)),
  ]

  for minutes in [6, 4] {
    restart(edit board)
    lamp = decide(edit board, "lamp", minutes)
    expect lamp.value == 100
    expect statuses(lamp) == [(ann, :obeyed), (bob, :overridden(ann)), (schedule, :overridden(ann))]
  }
}

test "a held level keeps its source through a restart" {
  var board = new_room()
  board.write("pump", ann, :value(80))
  expect_pump(edit board, at: 0, value: 80)
  board.write("pump", ann, :value(0))
  board.write("pump", saver, :range(0, 30), until: minute(3))
  expect_pump(edit board, at: 1, value: 30, held_until: 10)
  restart(edit board)

  expect_pump(edit board, at: 4, value: 30, held_until: 10)
  board.write("pump", schedule, :range(0, 5))
  expect_pump(edit board, at: 5, value: 30, held_until: 10)
  board.write("pump", safety, :value(0))
  expect_pump(edit board, at: 6, value: 0)
}

fn room_with_held_pump() -> Board<Int> {
  var board = new_room()
  board.write("pump", schedule, :value(80))
  expect_pump(edit board, at: 0, value: 80)
  board.write("pump", ann, :value(0))
  expect_pump(edit board, at: 1, value: 80, held_until: 10)
  board
}

test "a running time keeps its end, and new times count from the next switch" {
  var board = room_with_held_pump()
  restart(edit board, Hold { ..ten_minutes, min_on: 2m, min_off: 2m })
  expect_pump(edit board, at: 5, value: 80, held_until: 10)
  expect_pump(edit board, at: 10, value: 0)
  board.release("pump", ann)
  expect_pump(edit board, at: 11, value: 0, held_until: 12)
}

test "a running time keeps its end if the new times are zero, or longer" {
  var board = room_with_held_pump()
  minimum = each(0s, 1h)
  restart(edit board, Hold { ..ten_minutes, min_on: minimum, min_off: minimum })
  expect_pump(edit board, at: 9, value: 80, held_until: 10)
  expect_pump(edit board, at: 10, value: 0)
}

test "a hold's new priority applies at once" {
  var board = room_with_held_pump()
  restart(edit board, Hold { ..ten_minutes, priority: 20 })
  expect_pump(edit board, at: 5, value: 0)
}

test "a hold's new off value applies at once" {
  var board = room_with_held_pump()
  restart(edit board, Hold { ..ten_minutes, off: -1 })
  expect_pump(edit board, at: 5, value: 0)
  board.write("pump", ann, :value(-1))
  expect_pump(edit board, at: 6, value: 0, held_until: 10)
}

test "a target that has lost its hold never waits, even if the next restart gives it back" {
  var board = room_with_held_pump()
  restart(edit board, pump_hold: none)
  if each(false, true) { restart(edit board) }
  expect_pump(edit board, at: 5, value: 0)
}

test "a target that has gained a hold has no time running until its next switch" {
  var board = new_room(pump_hold: none)
  board.write("pump", schedule, :value(80))
  expect_pump(edit board, at: 0, value: 80)
  restart(edit board)
  expect_pump(edit board, at: 1, value: 80)
  board.write("pump", ann, :value(0), until: minute(3))
  expect_pump(edit board, at: 2, value: 0)
  expect_pump(edit board, at: 3, value: 0, held_until: 12)
}

test "a new target gets nothing from its group, and a name that's now a group's is skipped" {
  var saved = new_room()
  saved.write("room", schedule, :value(30))
  _ = saved.decide(minute(0))

  var board = Board<Int>.new()
  board.add_target("fan", 5)
  board.add_target("pump", 0, ten_minutes)
  board.add_group("lamp", ["fan"])
  board.add_group("room", ["fan", "pump"])
  expect board.restore(saved.save()) == ["lamp"]
  decisions = board.decide(minute(1)).decisions
  expect decisions.keys() == ["fan", "pump"]
  expect decisions["fan"].value == 5 and decisions["fan"].standings.is_empty()
  expect decisions["pump"].value == 30
}

test "unused names are skipped in the saved order, and are new if they're added later" {
  var board = Board<Int>.new()
  expect board.restore(room_with_held_pump().save()) == ["pump", "lamp"]
  board.add_target("pump", 0, ten_minutes)
  board.add_target("lamp", 0)
  expect board.save() == new_room().save()
}

test "an undecided command switches after a restart, and the saved level doesn't switch again" {
  var board = new_room()
  board.write("pump", schedule, :value(80))
  restart(edit board)
  expect_pump(edit board, at: 7, value: 80)
  restart(edit board)
  expect_pump(edit board, at: 12, value: 80)
  board.release("pump", schedule)
  expect_pump(edit board, at: 13, value: 80, held_until: 17)
}

test "an undecided target is at its old fallback, so going to its new one is a switch" {
  var board = Board<Int>.new()
  board.add_target("pump", 40, ten_minutes)
  expect board.restore(new_room().save()) == ["lamp"]
  expect_pump(edit board, at: 0, value: 40)
  board.write("pump", ann, :value(0))
  expect_pump(edit board, at: 1, value: 40, held_until: 10)
}

test "a source's command at its old priority stands until that priority is released" {
  var board = new_room()
  board.write("pump", ann, :value(80))
  expect_pump(edit board, at: 0, value: 80)
  restart(edit board)

  lowered = Source { ..ann, priority: 25 }
  board.release_everywhere(lowered)
  board.write("pump", lowered, :value(0))
  stranded = decide(edit board, "pump", 20)
  expect stranded.value == 80
  expect statuses(stranded) == [(ann, :obeyed), (lowered, :overridden(ann))]

  board.release_everywhere(ann)
  cleared = decide(edit board, "pump", 21)
  expect cleared.value == 0 and statuses(cleared) == [(lowered, :obeyed)]
}

test "a board that's in use refuses any text, and stays as it was" {
  var board = new_room()
  board.add_group("empty", [])
  match each(0..6) {
    0 => _ = board.decide(minute(0))
    1 => board.write("pump", ann, :value(80))
    2 => board.write("empty", ann, :value(80))
    3 => board.release(each("pump", "empty"), ann)
    4 => board.release_everywhere(ann)
    else => _ = board.restore(Board<Int>.new().save())
  }

  board.add_target("fan", 0)
  board.add_group("fans", ["fan"])
  before = board.save()
  expect board.restore(room_with_capped_lamp().save()) fails :already_in_use
  expect board.restore("") fails :already_in_use
  expect board.save() == before
}

test "questions, saves and refused calls don't put a board in use" {
  var board = new_room()
  expect board.has("pump") and board.targets_of("room").size == 2
  expect board.save() == new_room().save()
  expect board.write("attic", ann, :value(1)) fails :unknown_name("attic")
  expect board.write("pump", ann, :range(2, 1)) fails :empty_range
  expect board.release("attic", ann) fails :unknown_name("attic")
  expect board.restore(room_with_held_pump().save()) == []
}

test "odd names, floats and moments come back exactly" {
  name = "the \"café\"\nlamp"
  sum = 0.1 + 0.2
  var board = Board<F64>.new()
  board.add_target(name, 0.0)
  var saved = copy board
  saved.write(name, Source { name: "", priority: -1 }, :value(sum), until: minute(5) + 1ms)
  saved.write(name, saver, :range(-F64.infinity(), F64.infinity()))
  expect board.restore(saved.save()) == []

  decision = board.decide(minute(5)).decisions[name]
  expect decision.value == sum and decision.next_change == minute(5) + 1ms
  expect decision.standings.map(standing => standing.status) == [:obeyed, :obeyed]
  expect decision == saved.decide(minute(5)).decisions[name]
}

// Returns the value that a command asks for after a restart. The rest of it has to be the same.
fn carried<V: Ordered + Copy + Owned + Json>(
  value: V,
  name: Str = "lamp",
  source: Source = ann,
  until: Moment? = none,
) -> V {
  var board = Board<V>.new()
  board.add_target(name, value)
  var saved = copy board
  saved.write(name, source, :value(value), until)
  expect board.restore(saved.save()) == []
  now = (until else minute(0)) - 1us
  report = board.decide(now)
  expect report == saved.decide(now)
  report.decisions[name].value
}

test "any name, priority and expiry come back" (name: Text, source: Source, until: Moment?) {
  expect carried(1, name, source, until) == 1
}

test "any value comes back" (number: Int, flag: Bool, text: Text, decimal: Celsius, bits: u64) {
  expect carried(number) == number and carried(flag) == flag
  expect carried<Text>(text) == text and carried(decimal) == decimal
  float = F64.from_bits(bits)
  if not float.is_nan() { expect carried(float).bits() == bits }
}

test "values and moments at the ends of their types come back" {
  for float in [-0.0, 5e-324, 1e23, F64.max_value(), F64.infinity(), -F64.infinity()] {
    expect carried(float).bits() == float.bits()
  }

  for extreme in [Int.min_value(), Int.max_value()] {
    odd = "\u{0}\r\\ \u{feff}\u{2028}\u{10ffff}"
    until = minute(0) + Duration.from_ms(extreme)
    expect carried(extreme, odd, Source { name: odd, priority: extreme }, until) == extreme
  }
}
