import ranked { Source, Target }
import ./helpers { ann, automation, bob, minute, schedule }

test "each release reveals the best command left, and at last the fallback" {
  var light = Target<Int>.new(5)
  light.write(automation, :value(60))
  light.write(ann, :value(100))
  light.write(schedule, :value(30))
  for (source, value) in [(ann, 100), (automation, 60), (schedule, 30)] {
    decision = light.decide(minute(0))
    expect decision.value == value and decision.winner == source
    light.release(source)
  }

  decision = light.decide(minute(0))
  expect decision.value == 5 and decision.winner is none
}

test "the latest write wins a tie, and the other still stands" {
  var light = Target<Int>.new(0)
  light.write(ann, :value(1))
  light.write(bob, :value(2))
  expect light.decide(minute(0)).value == 2
  light.write(ann, :value(1))
  expect light.decide(minute(0)).value == 1
  light.release(ann)
  expect light.decide(minute(0)).value == 2
}

test "a source can release only its own command" {
  var light = Target<Int>.new(0)
  light.write(ann, :value(1))
  light.release(bob)
  light.release(Source { name: "Ann", priority: 31 })
  expect light.decide(minute(0)).value == 1
}

test "any Int is a priority" {
  var mode = Target<Text>.new("idle")
  mode.write(Source { name: "lowest", priority: Int.min_value() }, :value("heat"))
  expect mode.decide(minute(0)).value == "heat"
  mode.write(Source { name: "highest", priority: Int.max_value() }, :value("cool"))
  expect mode.decide(minute(0)).value == "cool"
}

test "NaN is refused, and the source's earlier command stands" {
  expect Target<F64>.new(0.0 / 0.0) fails :not_a_number
  var setpoint = Target<F64>.new(16.0)
  setpoint.write(ann, :value(21.5))
  expect setpoint.write(ann, :value(0.0 / 0.0)) fails :not_a_number
  expect setpoint.decide(minute(0)).value == 21.5
}
