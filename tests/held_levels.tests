// The level that a target keeps while a switch waits.
import ranked { Hold, Target }
import ./helpers {
  automation, expect_level, minute, panel, safety, saver, schedule, statuses, ten_minutes,
}

fn new_pump() -> Target<Int> { Target<Int>.new(0, ten_minutes) }

test "asking for off doesn't bring back a boost that has expired" {
  var pump = new_pump()
  pump.write(saver, :range(0, 30))
  pump.write(panel, :value(100), until: minute(2))
  expect_level(pump.decide(minute(0)), value: 100)
  expect_level(pump.decide(minute(2)), value: 30, held_until: 10)
  pump.write(panel, :value(0))
  expect_level(pump.decide(minute(3)), value: 30, held_until: 10)
  expect statuses(pump.decide(minute(3))) == [(panel, :waiting), (saver, :obeyed)]
  expect_level(pump.decide(minute(10)), value: 0)
}

// A pump that was held at 80 until a range took it down to 30. The range expires at minute 3.
fn slowed_pump() -> Target<Int> {
  var pump = new_pump()
  pump.write(schedule, :value(80), until: minute(1))
  expect_level(pump.decide(minute(0)), value: 80)
  expect_level(pump.decide(minute(1)), value: 80, held_until: 10)
  pump.write(saver, :range(0, 30), until: minute(3))
  expect_level(pump.decide(minute(2)), value: 30, held_until: 10)
  pump
}

test "a held level stays when its range expires" {
  var pump = slowed_pump()
  expect_level(pump.decide(minute(3)), value: 30, held_until: 10)
  expect pump.decide(minute(3)).next_change == minute(10)
  expect_level(pump.decide(minute(10)), value: 0)
}

test "a held level stays when its range is widened or released" {
  var pump = new_pump()
  pump.write(schedule, :value(80))
  expect_level(pump.decide(minute(0)), value: 80)
  pump.release(schedule)
  pump.write(safety, :range(0, 20))
  expect_level(pump.decide(minute(1)), value: 20, held_until: 10)
  pump.write(safety, :range(0, 60))
  expect_level(pump.decide(minute(2)), value: 20, held_until: 10)
  pump.release(safety)
  expect_level(pump.decide(minute(3)), value: 20, held_until: 10)
}

test "a new level ends the wait, and is the next one to be held" {
  var pump = slowed_pump()
  expect_level(pump.decide(minute(3)), value: 30, held_until: 10)
  pump.write(schedule, :value(70))
  expect_level(pump.decide(minute(4)), value: 70)
  pump.release(schedule)
  expect_level(pump.decide(minute(5)), value: 70, held_until: 10)
}

test "with no switch waiting, a level comes back when its range expires" {
  var pump = new_pump()
  pump.write(schedule, :value(80))
  pump.write(saver, :range(0, 30), until: minute(3))
  expect_level(pump.decide(minute(0)), value: 30)
  expect_level(pump.decide(minute(3)), value: 80)
}

test "a held level stays even if the command that asked for more still stands" {
  var pump = new_pump()
  pump.write(schedule, :value(80))
  expect_level(pump.decide(minute(0)), value: 80)
  pump.write(panel, :range(0, 0))
  pump.write(saver, :range(0, 30), until: minute(3))
  expect_level(pump.decide(minute(1)), value: 30, held_until: 10)
  expect_level(pump.decide(minute(3)), value: 30, held_until: 10)
  pump.release(panel)
  expect_level(pump.decide(minute(4)), value: 80)
}

test "a range that has lost to a request for off doesn't raise the held level" {
  var pump = new_pump()
  pump.write(schedule, :value(20))
  expect_level(pump.decide(minute(0)), value: 20)
  pump.write(panel, :value(0))
  pump.write(saver, :range(60, 100), until: minute(3))
  expect_level(pump.decide(minute(1)), value: 20, held_until: 10)
  expect_level(pump.decide(minute(3)), value: 20, held_until: 10)
}

test "a range that rules out off and hasn't lost raises the level at once, and it stays up" {
  var pump = new_pump()
  pump.write(schedule, :value(20))
  expect_level(pump.decide(minute(0)), value: 20)
  pump.write(panel, :value(0))
  expect_level(pump.decide(minute(1)), value: 20, held_until: 10)
  pump.write(safety, :range(50, 100), until: minute(3))
  expect_level(pump.decide(minute(2)), value: 50)
  expect statuses(pump.decide(minute(2)))
    == [(safety, :obeyed), (panel, :limited(safety)), (schedule, :overridden(panel))]
  expect_level(pump.decide(minute(3)), value: 50, held_until: 10)
}

test "a range that a cap kept out doesn't raise the held level once the cap has gone" {
  var pump = new_pump()
  pump.write(schedule, :value(80))
  expect_level(pump.decide(minute(0)), value: 80)
  pump.write(panel, each(:range(0, 0), :value(0)))
  pump.write(saver, :range(0, 30), until: minute(3))
  pump.write(automation, :range(50, 100))
  expect_level(pump.decide(minute(1)), value: 30, held_until: 10)
  expect_level(pump.decide(minute(2)), value: 30, held_until: 10)
  expect_level(pump.decide(minute(3)), value: 30, held_until: 10)
  pump.release(panel)
  expect_level(pump.decide(minute(4)), value: 80)
}

// A pump that the saver's cap keeps at 30, under the automation's range.
fn capped_pump() -> Target<Int> {
  var pump = new_pump()
  pump.write(schedule, :value(80))
  pump.write(automation, :range(50, 100))
  pump.write(saver, :range(0, 30))
  expect_level(pump.decide(minute(0)), value: 30)
  pump
}

test "asking for off in place of a cap doesn't speed a pump up" {
  var pump = capped_pump()
  pump.write(saver, :value(0))
  for at in 1..10 {
    expect_level(pump.decide(minute(at)), value: 30, held_until: 10)
  }

  expect statuses(pump.decide(minute(9)))
    == [(saver, :waiting), (automation, :overridden(saver)), (schedule, :overridden(saver))]
  expect_level(pump.decide(minute(10)), value: 0)
}

test "tightening a cap to off doesn't speed a pump up" {
  var pump = capped_pump()
  pump.write(saver, :range(0, 0))
  for at in 1..10 {
    expect_level(pump.decide(minute(at)), value: 30, held_until: 10)
  }

  expect statuses(pump.decide(minute(9)))
    == [(saver, :waiting), (automation, :limited(saver)), (schedule, :limited(saver))]
  expect_level(pump.decide(minute(10)), value: 0)
}

test "a lower range can slow a held pump that a range started, but can't speed it up" {
  var pump = new_pump()
  pump.write(saver, :range(20, 30))
  expect_level(pump.decide(minute(0)), value: 20)
  pump.write(saver, :value(0))
  pump.write(schedule, :range(100, 100))
  expect_level(pump.decide(minute(1)), value: 20, held_until: 10)
  pump.write(schedule, :range(0, 5))
  expect_level(pump.decide(minute(2)), value: 5, held_until: 10)
}

test "a range that can't raise the held level still keeps a lower range from it" {
  var pump = new_pump()
  pump.write(schedule, :value(80))
  expect_level(pump.decide(minute(0)), value: 80)
  pump.write(panel, :value(0))
  pump.write(automation, :range(0, 10))
  pump.write(saver, :range(30, 100))
  expect_level(pump.decide(minute(1)), value: 30, held_until: 10)
  pump.write(saver, :range(60, 100))
  expect_level(pump.decide(minute(2)), value: 30, held_until: 10)
  expect statuses(pump.decide(minute(2)))[1] == (saver, :overridden(panel))
  pump.release(saver)
  expect_level(pump.decide(minute(3)), value: 10, held_until: 10)
}

test "a pump that's held in reverse only moves toward off" {
  var pump = new_pump()
  pump.write(schedule, :value(-20))
  expect_level(pump.decide(minute(0)), value: -20)
  pump.write(panel, :value(0))
  pump.write(automation, :range(-100, -50))
  expect_level(pump.decide(minute(1)), value: -20, held_until: 10)
  pump.write(automation, :range(-10, 0))
  expect_level(pump.decide(minute(2)), value: -10, held_until: 10)
}

test "a held level moves toward off, and not toward zero" {
  var pump = Target<Int>.new(100, Hold { off: 100, priority: 50, min_on: 10m })
  pump.write(schedule, :value(60))
  expect_level(pump.decide(minute(0)), value: 60)
  pump.write(panel, :value(100))
  pump.write(automation, :range(0, 30))
  expect_level(pump.decide(minute(1)), value: 60, held_until: 10)
  pump.write(automation, :range(80, 90))
  expect_level(pump.decide(minute(2)), value: 80, held_until: 10)
}
