// Giving a command more time.
import ranked { Decision, Target }
import ./helpers { ann, bob, minute, statuses }
import ./room { saver }

fn expect_decision(decision: Decision<Int>, value: Int, next_change: Int?) {
  expect (decision.value, decision.next_change) == (value, next_change.map(minute))
}

test "a lone target's command keeps its place in a tie when it's extended" {
  var lamp = Target<Int>.new(0)
  lamp.write(ann, :value(100), until: minute(10))
  lamp.write(bob, :value(60), until: minute(15))
  expect lamp.decide(minute(0)).value == 60
  expect lamp.extend(ann, minute(5), 20m)
  expect not lamp.extend(saver, minute(5), 20m)

  tied = lamp.decide(minute(5))
  expect_decision(tied, value: 60, next_change: 15)
  expect statuses(tied) == [(bob, :obeyed), (ann, :overridden(bob))]
  expect_decision(lamp.decide(minute(15)), value: 100, next_change: 25)
  expect_decision(lamp.decide(minute(25)), value: 0, next_change: none)
}

test "a command can be extended up to its expiry, and not at it" {
  var lamp = Target<Int>.new(0)
  lamp.write(ann, :value(100), until: minute(10))
  expect not lamp.extend(ann, minute(10), each(-5m, 0m, 10m))
  expect lamp.commands[0].until == minute(10)
  expect lamp.extend(ann, minute(10) - 1us, 10m)
  expect lamp.commands[0].until == minute(20) - 1us
}

test "a length of zero or less moves nothing" {
  var lamp = Target<Int>.new(0)
  lamp.write(ann, :value(100), until: minute(10))
  expect lamp.extend(ann, minute(9), each(0s, -1us, -1h, Duration.from_ms(Int.min_value())))
  expect_decision(lamp.decide(minute(9)), value: 100, next_change: 10)
}
