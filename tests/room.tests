// The board that the tests of saving, restoring and extending share.
import ranked { Board, Decision, Hold }
import ./helpers { ann, bob, expect_level, minute, saver, schedule, ten_minutes }

pub fn new_room(pump_hold: Hold<Int>? = ten_minutes) -> Board<Int> {
  var board = Board<Int>.new()
  board.add_target("pump", 0, pump_hold)
  board.add_target("lamp", 0)
  board.add_group("room", ["pump", "lamp"])
  board
}

// Ann has won a tie with Bob, and the saver limits her until minute 5.
pub fn room_with_capped_lamp() -> Board<Int> {
  var board = new_room()
  board.write("lamp", schedule, :value(30))
  board.write("lamp", bob, :value(60))
  board.write("lamp", ann, :value(100))
  board.write("lamp", saver, :range(0, 70), until: minute(5))
  expect board.decide(minute(0)).decisions["lamp"].value == 70
  board
}

pub fn decide(edit board: Board<Int>, name: Str, minutes: Int) -> Decision<Int> {
  board.decide(minute(minutes)).decisions[name]
}

pub fn expect_pump(edit board: Board<Int>, at: Int, value: Int, held_until: Int? = none) {
  expect_level(decide(edit board, "pump", at), value, held_until)
}
