// The level that a target keeps while a switch waits.
import ranked { Hold, Source, Target }
import ./helpers { automation, minute, schedule, statuses }

const saver = Source { name: "saver", priority: 40 }
const panel = Source { name: "panel", priority: 45 }
const safety = Source { name: "safety", priority: 90 }

fn new_pump() -> Target<Int> {
  Target<Int>.new(0, Hold { off: 0, priority: 50, min_on: 10m, min_off: 10m })
}

// Every pump here starts at minute 0, so it's held until minute 10.
fn expect_held(edit pump: Target<Int>, at: Int, level: Int) {
  decision = pump.decide(minute(at))
  expect decision.value == level and decision.held_until == minute(10)
}

fn expect_free(edit pump: Target<Int>, at: Int, level: Int) {
  decision = pump.decide(minute(at))
  expect decision.value == level and decision.held_until is none
}

test "asking for off doesn't bring back a boost that has expired" {
  var pump = new_pump()
  pump.write(saver, :range(0, 30))
  pump.write(panel, :value(100), until: minute(2))
  expect_free(edit pump, at: 0, level: 100)
  expect_held(edit pump, at: 2, level: 30)
  pump.write(panel, :value(0))
  expect_held(edit pump, at: 3, level: 30)
  expect statuses(pump.decide(minute(3))) == [(panel, :waiting), (saver, :obeyed)]
  expect_free(edit pump, at: 10, level: 0)
}

// A pump that was held at 80 until a range took it down to 30. The range expires at minute 3.
fn slowed_pump() -> Target<Int> {
  var pump = new_pump()
  pump.write(schedule, :value(80), until: minute(1))
  expect_free(edit pump, at: 0, level: 80)
  expect_held(edit pump, at: 1, level: 80)
  pump.write(saver, :range(0, 30), until: minute(3))
  expect_held(edit pump, at: 2, level: 30)
  pump
}

test "a held level stays when its range expires" {
  var pump = slowed_pump()
  expect_held(edit pump, at: 3, level: 30)
  expect pump.decide(minute(3)).next_change == minute(10)
  expect_free(edit pump, at: 10, level: 0)
}

test "a held level stays when its range is widened or released" {
  var pump = new_pump()
  pump.write(schedule, :value(80))
  expect_free(edit pump, at: 0, level: 80)
  pump.release(schedule)
  pump.write(safety, :range(0, 20))
  expect_held(edit pump, at: 1, level: 20)
  pump.write(safety, :range(0, 60))
  expect_held(edit pump, at: 2, level: 20)
  pump.release(safety)
  expect_held(edit pump, at: 3, level: 20)
}

test "a new level ends the wait, and is the next one to be held" {
  var pump = slowed_pump()
  expect_held(edit pump, at: 3, level: 30)
  pump.write(schedule, :value(70))
  expect_free(edit pump, at: 4, level: 70)
  pump.release(schedule)
  expect_held(edit pump, at: 5, level: 70)
}

test "with no switch waiting, a level comes back when its range expires" {
  var pump = new_pump()
  pump.write(schedule, :value(80))
  pump.write(saver, :range(0, 30), until: minute(3))
  expect_free(edit pump, at: 0, level: 30)
  expect_free(edit pump, at: 3, level: 80)
}

test "a held level stays even if the command that asked for more still stands" {
  var pump = new_pump()
  pump.write(schedule, :value(80))
  expect_free(edit pump, at: 0, level: 80)
  pump.write(panel, :range(0, 0))
  pump.write(saver, :range(0, 30), until: minute(3))
  expect_held(edit pump, at: 1, level: 30)
  expect_held(edit pump, at: 3, level: 30)
  pump.release(panel)
  expect_free(edit pump, at: 4, level: 80)
}

test "a range that has lost to a request for off doesn't raise the held level" {
  var pump = new_pump()
  pump.write(schedule, :value(20))
  expect_free(edit pump, at: 0, level: 20)
  pump.write(panel, :value(0))
  pump.write(saver, :range(60, 100), until: minute(3))
  expect_held(edit pump, at: 1, level: 20)
  expect_held(edit pump, at: 3, level: 20)
}

test "a range that rules out off and hasn't lost raises the level at once, and it stays up" {
  var pump = new_pump()
  pump.write(schedule, :value(20))
  expect_free(edit pump, at: 0, level: 20)
  pump.write(panel, :value(0))
  expect_held(edit pump, at: 1, level: 20)
  pump.write(safety, :range(50, 100), until: minute(3))
  expect_free(edit pump, at: 2, level: 50)
  expect statuses(pump.decide(minute(2)))
    == [(safety, :obeyed), (panel, :limited(safety)), (schedule, :overridden(panel))]
  expect_held(edit pump, at: 3, level: 50)
}

test "a range that a cap kept out doesn't raise the held level once the cap has gone" {
  var pump = new_pump()
  pump.write(schedule, :value(80))
  expect_free(edit pump, at: 0, level: 80)
  pump.write(panel, each(:range(0, 0), :value(0)))
  pump.write(saver, :range(0, 30), until: minute(3))
  pump.write(automation, :range(50, 100))
  expect_held(edit pump, at: 1, level: 30)
  expect_held(edit pump, at: 2, level: 30)
  expect_held(edit pump, at: 3, level: 30)
  pump.release(panel)
  expect_free(edit pump, at: 4, level: 80)
}

// A pump that the saver's cap keeps at 30, under the automation's range.
fn capped_pump() -> Target<Int> {
  var pump = new_pump()
  pump.write(schedule, :value(80))
  pump.write(automation, :range(50, 100))
  pump.write(saver, :range(0, 30))
  expect_free(edit pump, at: 0, level: 30)
  pump
}

test "asking for off in place of a cap doesn't speed a pump up" {
  var pump = capped_pump()
  pump.write(saver, :value(0))
  for at in 1..10 { expect_held(edit pump, at, level: 30) }
  expect statuses(pump.decide(minute(9)))
    == [(saver, :waiting), (automation, :overridden(saver)), (schedule, :overridden(saver))]
  expect_free(edit pump, at: 10, level: 0)
}

test "tightening a cap to off doesn't speed a pump up" {
  var pump = capped_pump()
  pump.write(saver, :range(0, 0))
  for at in 1..10 { expect_held(edit pump, at, level: 30) }
  expect statuses(pump.decide(minute(9)))
    == [(saver, :waiting), (automation, :limited(saver)), (schedule, :limited(saver))]
  expect_free(edit pump, at: 10, level: 0)
}

test "a lower range can slow a held pump that a range started, but can't speed it up" {
  var pump = new_pump()
  pump.write(saver, :range(20, 30))
  expect_free(edit pump, at: 0, level: 20)
  pump.write(saver, :value(0))
  pump.write(schedule, :range(100, 100))
  expect_held(edit pump, at: 1, level: 20)
  pump.write(schedule, :range(0, 5))
  expect_held(edit pump, at: 2, level: 5)
}

test "a range that can't raise the held level still keeps a lower range from it" {
  var pump = new_pump()
  pump.write(schedule, :value(80))
  expect_free(edit pump, at: 0, level: 80)
  pump.write(panel, :value(0))
  pump.write(automation, :range(0, 10))
  pump.write(saver, :range(30, 100))
  expect_held(edit pump, at: 1, level: 30)
  pump.write(saver, :range(60, 100))
  expect_held(edit pump, at: 2, level: 30)
  expect statuses(pump.decide(minute(2)))[1] == (saver, :overridden(panel))
  pump.release(saver)
  expect_held(edit pump, at: 3, level: 10)
}

test "a pump that's held in reverse only moves toward off" {
  var pump = new_pump()
  pump.write(schedule, :value(-20))
  expect_free(edit pump, at: 0, level: -20)
  pump.write(panel, :value(0))
  pump.write(automation, :range(-100, -50))
  expect_held(edit pump, at: 1, level: -20)
  pump.write(automation, :range(-10, 0))
  expect_held(edit pump, at: 2, level: -10)
}

test "a held level moves toward off, and not toward zero" {
  var pump = Target<Int>.new(100, Hold { off: 100, priority: 50, min_on: 10m })
  pump.write(schedule, :value(60))
  expect_free(edit pump, at: 0, level: 60)
  pump.write(panel, :value(100))
  pump.write(automation, :range(0, 30))
  expect_held(edit pump, at: 1, level: 60)
  pump.write(automation, :range(80, 90))
  expect_held(edit pump, at: 2, level: 80)
}
