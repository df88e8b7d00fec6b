import ranked { Target }
import ./helpers { ann, automation, bob, minute, schedule }

test "a range limits a value below it, until it's released" {
  (asked, limited) = each((0, 20), (20, 20), (35, 35), (50, 50), (90, 50))
  var light = Target<Int>.new(0)
  light.write(automation, :range(20, 50))
  light.write(schedule, :value(asked))
  expect light.decide(minute(0)).value == limited
  light.release(automation)
  expect light.decide(minute(0)).value == asked
}

test "a range limits the fallback, until it expires" {
  var valve = Target<Int>.new(0)
  valve.write(schedule, :range(20, 100), until: minute(5))
  expect valve.decide(minute(0)).value == 20
  expect valve.decide(minute(5)).value == 0
}

test "a range doesn't limit a value at its own priority or above" {
  var light = Target<Int>.new(0)
  light.write(ann, :value(90))
  light.write(each(automation, bob), :range(20, 50))
  expect light.decide(minute(0)).value == 90
}

test "ranges that overlap all apply" {
  (asked, limited) = each((0, 40), (100, 60))
  var light = Target<Int>.new(asked)
  light.write(ann, :range(0, 60))
  light.write(automation, :range(40, 100))
  expect light.decide(minute(0)).value == limited
}

test "of two ranges that conflict, the higher wins, at its end nearest the lower" {
  var light = Target<Int>.new(each(0, 15, 70, 100))
  light.write(ann, :range(10, 20))
  light.write(automation, :range(60, 80))
  expect light.decide(minute(0)).value == 20
}

test "a range that loses a conflict still outranks the ranges below it" {
  var light = Target<Int>.new(each(0, 85))
  light.write(ann, :range(30, 90))
  light.write(automation, :range(0, 10))
  light.write(schedule, :range(80, 100))
  expect light.decide(minute(0)).value == 30
}

test "a range that's backward or has a NaN is refused" {
  var setpoint = Target<F64>.new(16.0)
  setpoint.write(ann, :range(18.0, F64.infinity()))
  expect setpoint.write(ann, :range(22.0, 21.0)) fails :empty_range
  expect setpoint.write(ann, :range(0.0 / 0.0, 21.0)) fails :not_a_number
  expect setpoint.write(ann, :range(21.0, 0.0 / 0.0)) fails :not_a_number
  expect setpoint.decide(minute(0)).value == 18.0
}
