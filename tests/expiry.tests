import ranked { Target }
import ./helpers { ann, automation, minute, schedule }

test "a command stands up to its expiry, and not at it" {
  var light = Target<Int>.new(0)
  light.write(schedule, :value(30))
  light.write(ann, :value(100), until: minute(5))
  before = light.decide(minute(5) - 1us)
  expect before.value == 100 and before.next_change == minute(5)
  after = light.decide(minute(5))
  expect after.value == 30 and after.next_change is none
}

test "a release doesn't reveal a command that expired while it was overridden" {
  var light = Target<Int>.new(0)
  light.write(automation, :value(60), until: minute(5))
  light.write(ann, :value(100), until: minute(9))
  expect light.decide(minute(0)).next_change == minute(5)
  light.release(ann)
  expect light.decide(minute(6)).value == 0
}

test "an expired command stays gone when the clock is set back" {
  var light = Target<Int>.new(0)
  light.write(ann, :value(100), until: minute(5))
  expect light.decide(minute(5)).value == 0
  expect light.decide(minute(1)).value == 0
}

test "a new command replaces the source's expiry too" {
  var light = Target<Int>.new(0)
  light.write(ann, :value(1), until: minute(5))
  light.write(ann, :value(2))
  expect light.decide(minute(6)).value == 2
  light.write(ann, :value(3), until: minute(5))
  expect light.decide(minute(6)).value == 0
}
