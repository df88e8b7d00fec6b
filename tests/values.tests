// Values at the edges of what callers can pass.
import ranked { Board, Hold, Refusal, Target }
import ./helpers { Celsius, Color, ann, minute, schedule, warden }

test "a Decimal is limited, held and printed to its last place" {
  var board = Board<Celsius>.new()
  board.add_target("boiler", 0.00, Hold { off: 0.00, priority: 30, min_on: 5m })
  board.write("boiler", schedule, :value(21.51))
  board.write("boiler", warden, :range(0.00, 21.50))
  expect board.write("boiler", warden, :range(0.01, 0.00)) fails :empty_range
  expect "{board.decide(minute(0)).decisions["boiler"]}" == """
    21.50
      warden (31) allows 0.00 to 21.50: obeyed
      schedule (10) asks for 21.51: limited by warden (31)
    """

  board.write("boiler", schedule, :value(0.01))
  expect board.decide(minute(1)).decisions["boiler"].value == 0.01
  board.release("boiler", schedule)
  expect board.decide(minute(2)).decisions["boiler"].value == 0.01
  expect board.decide(minute(5)).decisions["boiler"].value == 0.00
}

test "a negative zero is off, and can't slip past a hold" {
  var fan = Target<F64>.new(0.0, Hold { off: 0.0, priority: 30, min_on: 5m })
  fan.write(ann, :value(0.5))
  expect fan.decide(minute(0)).value == 0.5
  fan.write(ann, :value(-0.0))
  expect fan.decide(minute(1)).value == 0.5
}

// The parts before the NaN put each range's ends in order, so only the NaN is wrong with it.
test "a board refuses a NaN wherever a value goes, even inside a tuple, a list or a record" {
  nan = 0.0 / 0.0
  expect_nan_refused<F64>(0.0, 0.5, nan)
  expect_nan_refused<(Int, F64)>((0, 0.0), (2, each(0.0, 0.5)), (1, nan))
  expect_nan_refused<(F64, F64)>((0.0, 0.0), (2.0, 0.0), (1.0, nan))
  expect_nan_refused<(Bool, F64)>((false, 0.0), (true, 0.0), (false, nan))
  expect_nan_refused<[F64; 3]>([0.0; 3], [2.0; 3], [1.0, 1.0, nan])
  expect_nan_refused<List<F64>>([0.0], [2.0], [1.0, nan])
  expect_nan_refused<List<F64>>([], [2.0], [1.0, nan])
  expect_nan_refused(
    Color { hue: 0, level: 0.0 },
    Color { hue: 2, level: 0.0 },
    Color { hue: 1, level: nan },
  )
}

fn expect_nan_refused<V: Ordered + Copy + Owned>(off: V, on: V, nan: V) {
  hold = Hold { off, priority: 30, min_on: 5m }
  var board = Board<V>.new()
  board.add_target("fan", off, hold)
  board.add_target("lamp", off)
  board.add_group("fans", ["fan"])
  board.add_group("empty", [])
  board.write("fan", ann, :value(on))
  before = board.decide(minute(0))

  expect board.add_target("new", nan) fails :not_a_number
  expect board.add_target("new", nan, hold) fails :not_a_number
  expect board.add_target("new", off, Hold { ..hold, off: nan }) fails :not_a_number
  for name in ["fan", "lamp", "fans", "empty"] {
    expect board.write(name, ann, :value(nan)) fails :not_a_number
    expect board.write(name, ann, :range(nan, on)) fails :not_a_number
    expect board.write(name, ann, :range(off, nan)) fails :not_a_number
  }

  expect board.decide(minute(0)) == before
}

type Gear { number: Int }
Gear is Ordered

test "a board of values that can't be saved still works" {
  var board = Board<Gear>.new()
  board.add_target("winch", Gear { number: 0 })
  board.write("winch", ann, :value(Gear { number: 2 }))
  expect board.decide(minute(0)).decisions["winch"].value.number == 2
}

test "a minimum time that's as good as forever doesn't overflow" {
  forever_on = Hold<Int> { off: 0, priority: 30, min_on: Duration.from_ms(Int.max_value()) }
  far_ahead = minute(9_000_000_000)
  var pump = Target<Int>.new(0, forever_on)
  pump.write(ann, :value(80))
  expect pump.decide(each(minute(0), far_ahead)).value == 80
  pump.release(ann)
  expect pump.decide(far_ahead + 1000h).value == 80
}

test "each refusal says what was wrong" {
  expect "{Refusal.not_a_number}" == "a value is NaN"
  expect "{Refusal.empty_range}" == "a range's low end is above its high end"
  expect "{Refusal.negative_time}" == "a minimum on or off time is negative"
  expect "{Refusal.name_taken("hall")}" == "the name hall is already taken"
  expect "{Refusal.unknown_name("attic")}" == "nothing is named attic"
  expect "{Refusal.already_in_use}" == "the board is already in use"
  expect "{Refusal.unreadable_save}" == "the text isn't a whole save that this board can read"
}
