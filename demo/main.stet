// An evening in a greenhouse, where a schedule, a water saver, a gardener and a leak sensor all
// have a say in two valves. The clock is simulated, so it runs at once.
import ranked { Board, Hold, Source }
import time

const schedule = Source { name: "schedule", priority: 10 }
const water_saver = Source { name: "water saver", priority: 20 }
const gardener = Source { name: "gardener", priority: 30 }
const leak_sensor = Source { name: "leak sensor", priority: 90 }

// A valve's value is how far it's open, in percent. Only the leak sensor is above this hold.
const valve_hold = Hold<Int> { off: 0, priority: 50, min_on: 5m, min_off: 10m }

fn main() {
  var board = Board<Int>.new()
  board.add_target("ferns", fallback: 0, hold: valve_hold)
  board.add_target("tomatoes", fallback: 0, hold: valve_hold)
  board.add_group("valves", ["ferns", "tomatoes"])

  start = time.parse("2027-06-01T18:00:00Z") else panic("this is a valid time")
  board.write("valves", schedule, :value(80), until: start + 1h)
  board.write("ferns", water_saver, :range(0, 50))
  run(edit board, "Watering begins", from: start, to: start + 2m)

  board.write("ferns", gardener, :value(0))
  run(edit board, "The gardener turns off the ferns", from: start + 2m, to: start + 20m)

  board.write("tomatoes", leak_sensor, :value(0))
  run(edit board, "A pipe leaks", from: start + 20m, to: start + 24m)

  board.release("tomatoes", leak_sensor)
  run(edit board, "The leak is mended", from: start + 24m, to: start + 2h)
}

// Decides after an event, and then whenever the board asks, until the next event. A real controller
// would send each value to its valve, and sleep until the next change or event.
fn run(edit board: Board<Int>, event: Str, from: Moment, to: Moment) {
  var next_change = decide_and_print(edit board, event, from)
  while next_change is some(now) and now < to {
    next_change = decide_and_print(edit board, "Time passes", now)
  }
}

fn decide_and_print(edit board: Board<Int>, event: Str, now: Moment) -> Moment? {
  report = board.decide(now)
  Console.print("== {now} {event}")
  for name, decision in report.decisions { Console.print("{name}: {decision}") }
  report.next_change
}
