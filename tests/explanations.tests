import ranked { Source, Target }
import ./helpers { ann, automation, bob, minute, pump_hold, safety, schedule, statuses }

test "a lower value is overridden, even if it agrees with the winner" {
  var light = Target<Int>.new(0)
  light.write(ann, :value(60))
  light.write(schedule, :value(each(30, 60)))
  expect statuses(light.decide(minute(0))) == [(ann, :obeyed), (schedule, :overridden(ann))]
}

test "each command is told which source is in its way" {
  var light = Target<Int>.new(0)
  light.write(schedule, :range(0, 5))
  light.write(automation, :value(100))
  light.write(ann, :range(60, 80))
  light.write(bob, :range(10, 20))
  light.write(safety, :range(0, 90))
  expect statuses(light.decide(minute(0))) == [
    (safety, :obeyed),
    (bob, :obeyed),
    (ann, :limited(bob)),
    (automation, :limited(bob)),
    (schedule, :overridden(automation)),
  ]
}

test "a range that allows a value isn't blamed, even if it had the last word" {
  var light = Target<Int>.new(0)
  light.write(schedule, :value(100))
  light.write(automation, :range(0, 10))
  light.write(ann, :range(50, 100))
  decision = light.decide(minute(0))
  expect decision.value == 50
  expect statuses(decision)
    == [(ann, :obeyed), (automation, :limited(ann)), (schedule, :limited(automation))]
}

test "a range at the winner's priority isn't blamed, even if it ends at the value" {
  timer = Source { name: "timer", priority: schedule.priority }
  var light = Target<Int>.new(0)
  light.write(schedule, :value(100))
  light.write(timer, :range(50, 60))
  light.write(automation, :range(0, 10))
  light.write(ann, :range(50, 100))
  decision = light.decide(minute(0))
  expect decision.value == 50
  expect statuses(decision) == [
    (ann, :obeyed),
    (automation, :limited(ann)),
    (timer, :obeyed),
    (schedule, :limited(automation)),
  ]
}

test "of several ranges in the way, the best that ends at the value is blamed" {
  var light = Target<Int>.new(0)
  light.write(schedule, :value(100))
  light.write(automation, :range(0, 40))
  light.write(ann, :range(10, 40))
  light.write(safety, :range(0, 70))
  expect statuses(light.decide(minute(0))).last() == (schedule, :limited(ann))
}

test "a range that a hold keeps out is waiting" {
  var pump = Target<Int>.new(0, pump_hold)
  pump.write(schedule, :value(80))
  _ = pump.decide(minute(0))
  pump.write(ann, :range(0, 0))
  expect statuses(pump.decide(minute(1))) == [(ann, :waiting), (schedule, :obeyed)]
  expect statuses(pump.decide(minute(5))) == [(ann, :obeyed), (schedule, :limited(ann))]
}

test "a decision prints its reasons" {
  var pump = Target<Int>.new(0, pump_hold)
  pump.write(schedule, :value(80))
  pump.write(safety, :range(0, 70))
  expect "{pump.decide(minute(0))}" == """
    70
      safety (31) allows 0 to 70: obeyed
      schedule (10) asks for 80: limited by safety (31)
    """

  pump.write(ann, :value(0), until: minute(9))
  expect "{pump.decide(minute(1))}" == """
    70, held until 1970-01-01T00:05:00.000Z
      safety (31) allows 0 to 70: obeyed
      Ann (30) asks for 0 until 1970-01-01T00:09:00.000Z: waiting for the minimum time
      schedule (10) asks for 80: overridden by Ann (30)
    """
}

test "a name at several priorities isn't said to be in its own way" {
  var lamp = Target<Int>.new(0)
  lamp.write(Source { ..ann, priority: 10 }, :value(30))
  lamp.write(Source { ..ann, priority: 30 }, :value(100))
  lamp.write(Source { ..ann, priority: 40 }, :range(0, 70))
  expect "{lamp.decide(minute(0))}" == """
    70
      Ann (40) allows 0 to 70: obeyed
      Ann (30) asks for 100: limited by Ann (40)
      Ann (10) asks for 30: overridden by Ann (30)
    """
}
