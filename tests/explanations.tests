import ranked { Source, Target }
import ./helpers { ann, automation, bob, minute, schedule, short_hold, statuses, warden }

test "a lower value is overridden, even if it agrees with the winner" {
  var light = Target<Int>.new(0)
  light.write(ann, :value(60))
  light.write(schedule, :value(each(30, 60)))
  expect statuses(light.decide(minute(0))) == [(ann, :obeyed), (schedule, :overridden(ann))]
}

test "each command is told which source is in its way" {
  var light = Target<Int>.new(0)
  light.write(schedule, :range(0, 5))
  light.write(automation, :value(100))
  light.write(ann, :range(60, 80))
  light.write(bob, :range(10, 20))
  light.write(warden, :range(0, 90))
  expect statuses(light.decide(minute(0))) == [
    (warden, :obeyed),
    (bob, :obeyed),
    (ann, :limited(bob)),
    (automation, :limited(bob)),
    (schedule, :overridden(automation)),
  ]
}

test "a range that allows a value isn't blamed, even if it had the last word" {
  var light = Target<Int>.new(0)
  light.write(schedule, :value(100))
  light.write(automation, :range(0, 10))
  light.write(ann, :range(50, 100))
  decision = light.decide(minute(0))
  expect decision.value == 50
  expect statuses(decision)
    == [(ann, :obeyed), (automation, :limited(ann)), (schedule, :limited(automation))]
}

test "a range at the winner's priority isn't blamed, even if it ends at the value" {
  timer = Source { name: "timer", priority: schedule.priority }
  var light = Target<Int>.new(0)
  light.write(schedule, :value(100))
  light.write(timer, :range(50, 60))
  light.write(automation, :range(0, 10))
  light.write(ann, :range(50, 100))
  decision = light.decide(minute(0))
  expect decision.value == 50
  expect statuses(decision) == [
    (ann, :obeyed),
    (automation, :limited(ann)),
    (timer, :obeyed),
    (schedule, :limited(automation)),
  ]
}

test "of several ranges in the way, the best that ends at the value is blamed" {
  var light = Target<Int>.new(0)
  light.write(schedule, :value(100))
  light.write(automation, :range(0, 40))
  light.write(ann, :range(10, 40))
  light.write(warden, :range(0, 70))
  expect statuses(light.decide(minute(0))).last() == (schedule, :limited(ann))
}

test "a range that a hold keeps out is waiting" {
  var pump = Target<Int>.new(0, short_hold)
  pump.write(schedule, :value(80))
  _ = pump.decide(minute(0))
  pump.write(ann, :range(0, 0))
  expect statuses(pump.decide(minute(1))) == [(ann, :waiting), (schedule, :obeyed)]
  expect statuses(pump.decide(minute(5))) == [(ann, :obeyed), (schedule, :limited(ann))]
}

test "a decision prints its reasons" {
  var pump = Target<Int>.new(0, short_hold)
  pump.write(schedule, :value(80))
  pump.write(warden, :range(0, 70))
  expect "{pump.decide(minute(0))}" == """
    70
      warden (31) allows 0 to 70: obeyed
      schedule (10) asks for 80: limited by warden (31)
    """

  pump.write(ann, :value(0), until: minute(9))
  expect "{pump.decide(minute(1))}" == """
    70, held until 1970-01-01T00:05:00.000Z
      warden (31) allows 0 to 70: obeyed
      Ann (30) asks for 0 until 1970-01-01T00:09:00.000Z: waiting for the minimum time
      schedule (10) asks for 80: overridden by Ann (30)
    """
}

test "a name at several priorities isn't said to be in its own way" {
  var lamp = Target<Int>.new(0)
  lamp.write(Source { ..ann, priority: 10 }, :value(30))
  lamp.write(Source { ..ann, priority: 30 }, :value(100))
  lamp.write(Source { ..ann, priority: 40 }, :range(0, 70))
  expect "{lamp.decide(minute(0))}" == """
    70
      Ann (40) allows 0 to 70: obeyed
      Ann (30) asks for 100: limited by Ann (40)
      Ann (10) asks for 30: overridden by Ann (30)
    """
}

test "a later range at the winner's priority is listed first, though it's overridden" {
  var lamp = Target<Int>.new(0)
  lamp.write(ann, :value(0))
  lamp.write(bob, :range(1, 1))
  expect statuses(lamp.decide(minute(0))) == [(bob, :overridden(ann)), (ann, :obeyed)]
}

// There are few of these, so that names and priorities are often shared.
type Small = Int where -2 <= it <= 2
type Write { is_ann: Bool, priority: Small, level: Small, other_end: Small? }

test "printed blame points to just the line of the source in the way" (writes: List<Write>) {
  var lamp = Target<Int>.new(0)
  for write in writes {
    Write { is_ann, priority, level, other_end } = write
    source = Source { name: if is_ann { "Ann" } else { "Bob" }, priority }
    if other_end is some(end) {
      lamp.write(source, :range(min(level, end), max(level, end)))
    } else {
      lamp.write(source, :value(level))
    }
  }

  decision = lamp.decide(minute(0))
  printed = "{decision}"
  lines = printed.lines()[1..]
  for at, standing in decision.standings {
    by = match standing.status {
      :overridden(source) | :limited(source) => source
      :obeyed | :waiting => continue
    }

    blamed = lines[at].cut_text(" by ").1 else panic("this line has to blame someone")
    expect lines.count(line => line.starts_with("  {blamed} ")) == 1
    expect lines.find_where(line => line.starts_with("  {blamed} ")) is some(found)
      and found != at
      and decision.standings[found].command.source == by
  }
}
