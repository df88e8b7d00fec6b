import ranked { Hold, Target }
import ./helpers { ann, automation, bob, minute, schedule, short_hold, warden }

// A pump that the schedule started at minute 0.
fn running_pump() -> Target<Int> {
  var pump = Target<Int>.new(0, short_hold)
  pump.write(schedule, :value(80))
  expect pump.decide(minute(0)).value == 80
  pump
}

test "a target stays on, and then off, for its minimum times" {
  var pump = running_pump()
  pump.write(ann, :value(0))  // Ann is at the hold's priority, and not above it.
  held = pump.decide(minute(5) - 1us)
  expect held.value == 80 and held.held_until == minute(5) and held.next_change == minute(5)
  expect pump.decide(minute(5)).value == 0

  pump.release(ann)
  expect pump.decide(minute(8) - 1us).value == 0
  expect pump.decide(minute(8)).value == 80
}

test "a change of level isn't held, and doesn't restart the hold" {
  var pump = running_pump()
  pump.write(schedule, :value(40))
  slowed = pump.decide(minute(4))
  expect slowed.value == 40 and slowed.held_until is none and slowed.next_change is none
  pump.release(schedule)
  expect pump.decide(minute(4)).value == 40
  expect pump.decide(minute(5)).value == 0
}

test "going straight into reverse is a change of level, so it isn't held" {
  var pump = running_pump()
  pump.write(schedule, :value(-80))
  reversed = pump.decide(minute(1))
  expect reversed.value == -80 and reversed.held_until is none
}

test "a value or a range from above breaks a hold, and starts the next" {
  var pump = running_pump()
  pump.write(warden, each(:value(0), :range(0, 0)))
  expect pump.decide(minute(1)).value == 0
  pump.release(warden)
  held = pump.decide(minute(2))
  expect held.value == 0 and held.held_until == minute(4)
}

test "a range from above that allows the held value doesn't let a lower source switch" {
  var pump = running_pump()
  pump.write(warden, :range(0, 100))
  pump.write(ann, :value(0))
  expect pump.decide(minute(1)).value == 80
}

test "a range from above that only wants a lower level doesn't let a lower source switch" {
  var pump = running_pump()
  pump.write(warden, :range(0, 50))
  pump.write(ann, :value(0))
  held = pump.decide(minute(1))
  expect held.value == 50 and held.held_until == minute(5)
}

test "a range that can't break a hold limits the held value, but doesn't switch it" {
  var pump = running_pump()
  pump.write(automation, :range(0, 0))
  expect pump.decide(minute(1)).value == 80
  pump.write(bob, :range(0, 50))
  expect pump.decide(minute(2)).value == 50
  pump.release(bob)
  expect pump.decide(minute(3)).value == 50
  expect pump.decide(minute(5)).value == 0
}

test "a low range can't break a hold by reversing the value into a high range's end" {
  var pump = running_pump()
  pump.write(automation, :range(-50, -10))
  pump.write(warden, :range(0, 100))
  expect pump.decide(minute(1)).value == 80
}

test "a caller who is late still gets the whole minimum time" {
  var pump = running_pump()
  pump.write(schedule, :value(80), until: minute(10))
  expect pump.decide(minute(60)).value == 0
  pump.write(ann, :value(80))
  expect pump.decide(minute(61)).held_until == minute(63)
}

test "a command that's gone before the next decision starts no hold" {
  var pump = Target<Int>.new(0, short_hold)
  pump.write(ann, :value(80))
  pump.release(ann)
  expect pump.decide(minute(0)).value == 0
}

test "a clock that's set back neither shortens a hold nor revives one" {
  var pump = running_pump()
  pump.write(ann, :value(0))
  expect pump.decide(minute(-60)).value == 80
  expect pump.decide(minute(4)).value == 80
  pump.release(ann)
  expect pump.decide(minute(5)).value == 80
  pump.write(ann, :value(0))
  expect pump.decide(minute(4)).value == 0
}

test "a Bool can be held on only" {
  var lamp = Target<Bool>.new(false, Hold { off: false, priority: 30, min_on: 1m })
  lamp.write(ann, :value(true), until: minute(0) + 1s)
  expect lamp.decide(minute(0)).value
  expect lamp.decide(minute(0) + 1s).value
  expect not lamp.decide(minute(1)).value
  lamp.write(ann, :value(true))
  expect lamp.decide(minute(1)).value
}

test "a hold with a negative time or a NaN is refused" {
  expect Target<Int>.new(0, Hold { off: 0, priority: 1, min_on: -1s }) fails :negative_time
  expect Target<Int>.new(0, Hold { off: 0, priority: 1, min_off: -1s }) fails :negative_time
  expect Target<F64>.new(0.0, Hold { off: 0.0 / 0.0, priority: 1 }) fails :not_a_number
}
