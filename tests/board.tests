import ranked { Board }
import ./helpers { ann, minute, schedule, short_hold }

fn house() -> Board<Int> {
  var board = Board<Int>.new()
  board.add_target("hall", 0)
  board.add_target("porch", 0)
  board.add_target("pump", 0, short_hold)
  board
}

// The values of the hall, the porch and the pump.
fn values_at(edit board: Board<Int>, now: Moment) -> List<Int> {
  board.decide(now).decisions.map((_, decision) => decision.value)
}

test "an empty board has nothing to report" {
  var board = Board<Int>.new()
  report = board.decide(minute(0))
  expect report.decisions.is_empty() and report.next_change is none
}

test "a report covers every target, and names the earliest change" {
  var board = house()
  board.write("hall", ann, :value(70), until: minute(9))
  board.write("pump", ann, :value(80), until: minute(2))
  expect values_at(edit board, minute(0)) == [70, 0, 80]
  expect board.decide(minute(0)).next_change == minute(2)
  expect board.decide(minute(2)).next_change == minute(5)
  expect board.decide(minute(5)).next_change == minute(9)
  expect board.decide(minute(9)).next_change is none
}

test "a source can release one target, or all of them" {
  var board = house()
  for name in ["hall", "porch"] { board.write(name, ann, :value(70)) }
  board.write("porch", schedule, :value(10))
  board.release("hall", ann)
  expect values_at(edit board, minute(0)) == [0, 70, 0]
  board.release_everywhere(ann)
  expect values_at(edit board, minute(0)) == [0, 10, 0]
}

test "releasing everywhere reaches a held target, and leaves its hold running" {
  var board = house()
  board.write("pump", ann, :value(80))
  expect values_at(edit board, minute(0)) == [0, 0, 80]
  board.release_everywhere(ann)
  pump = board.decide(minute(1)).decisions["pump"]
  expect pump.value == 80 and pump.held_until == minute(5) and pump.standings.is_empty()
  expect values_at(edit board, minute(5)) == [0, 0, 0]
}

test "a name that's unknown or taken is refused" {
  var board = house()
  expect board.write("attic", ann, :value(1)) fails :unknown_name("attic")
  expect board.release("attic", ann) fails :unknown_name("attic")
  expect board.add_target("hall", 9) fails :name_taken("hall")
  expect values_at(edit board, minute(0)) == [0, 0, 0]
}

test "a group command competes on each member separately, and reaches no other target" {
  var board = house()
  board.add_group("lights", ["hall", "porch"])
  board.write("porch", ann, :value(100))
  board.write("lights", schedule, :value(30), until: minute(5))
  expect values_at(edit board, minute(0)) == [30, 100, 0]
  expect values_at(edit board, minute(5)) == [0, 100, 0]
  board.release("lights", ann)
  expect values_at(edit board, minute(5)) == [0, 0, 0]
}

test "a source can change or release its group command on one member" {
  var board = house()
  board.add_group("lights", ["hall", "porch"])
  board.write("lights", ann, :value(30))
  board.write("hall", ann, :value(90))
  expect values_at(edit board, minute(0)) == [90, 30, 0]
  board.release("hall", ann)
  expect values_at(edit board, minute(0)) == [0, 30, 0]
}

test "groups can nest and overlap, and a member that's held doesn't delay the rest" {
  var board = house()
  board.add_group("lights", ["hall", "porch"])
  board.add_group("all", ["lights", "pump", "hall"])
  expect board.targets_of("all").keys() == ["hall", "porch", "pump"]
  board.write("all", ann, :value(50))
  expect values_at(edit board, minute(0)) == [50, 50, 50]
  board.release("all", ann)
  expect values_at(edit board, minute(1)) == [0, 0, 50]
}

test "a group or a group command that's refused changes nothing" {
  var board = house()
  board.add_group("lights", ["hall", "porch"])
  board.add_group("empty", [])
  board.write("lights", ann, :value(30))
  expect board.write(each("lights", "empty"), ann, :range(2, 1)) fails :empty_range
  expect board.add_group("loop", ["hall", "loop"]) fails :unknown_name("loop")
  expect board.add_group("hall", []) fails :name_taken("hall")
  expect board.add_target("lights", 0) fails :name_taken("lights")
  expect not board.has("loop")
  expect values_at(edit board, minute(0)) == [30, 30, 0]
}
