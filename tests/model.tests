// Compares a board with a slow model that shares none of its code. The model keeps commands in the
// order that they came, and works from the top down by crossing out values that ranges forbid.
import random
import ranked { Board, Command, Decision, Demand, Hold, Source, Status }
import ./helpers { minute }

// Off is 0, so there are values on both sides of it.
const all_values: List<Int> = [-2, -1, 0, 1, 2, 3]

type Model {
  fallback: Int,
  hold: Hold<Int>,
  newest_first: List<Command<Int>> = [],
  last_value: Int,
  last_free_priority: Int = -1,
  may_switch_at: Moment = minute(0),
}

fn Model.best_first(self) -> List<Command<Int>> {
  @newest_first.sorted_by(command => -command.source.priority)
}

// The value nearest to `asked` that the ranges allow, when each only narrows what the better ones
// left.
fn nearest_allowed(asked: Int, best_first: [Command<Int>]) -> Int {
  var allowed = copy all_values
  for command in best_first {
    :range(low, high) = command.demand else continue
    gap = allowed.map(value => distance(value, low, high)).min()
    allowed.retain(value => distance(value, low, high) == gap)
  }

  allowed.min_by(value => (value - asked).abs()) else panic("some value is always left")
}

fn distance(value: Int, low: Int, high: Int) -> Int { max(0, max(low - value, value - high)) }

fn permits(command: Command<Int>, value: Int) -> Bool {
  match command.demand {
    :value(asked) => value == asked
    :range(low, high) => distance(value, low, high) == 0
  }
}

// Works out the decision at this moment, and expects the real one to agree.
fn Model.check(edit self, decision: Decision<Int>, now: Moment) {
  @newest_first.retain(command => not (command.until is some(end) and end <= now))
  commands = @best_first()
  best = commands.first_where(command => command.demand is :value(_))
  priority = best?.source.priority else -1
  asked = if best?.demand is some(:value(value)) { value } else { @fallback }
  wanted = nearest_allowed(asked, commands.filter(command => command.source.priority > priority))

  kept = nearest_allowed(@last_value, commands.filter(command => {
    command.source.priority > @hold.priority
      or (command.source.priority > min(priority, @last_free_priority)
        and all_values.any(value => permits(command, value) and value.sign() == @last_value.sign()))
  }))

  was_off = @last_value == 0
  wants_switch = (wanted == 0) != was_off
  is_held =
    wants_switch and now < @may_switch_at and priority <= @hold.priority and (kept == 0) == was_off
  if not is_held {
    if wants_switch {
      @may_switch_at = now + if was_off { @hold.min_on } else { @hold.min_off }
    }

    @last_free_priority = priority
  }

  @last_value = if is_held { kept } else { wanted }
  var changes = commands.filter_map(command => command.until)
  if is_held { changes.push(@may_switch_at) }
  expect decision.value == @last_value
  expect decision.winner == best?.source
  expect decision.held_until == if is_held { some(@may_switch_at) } else { none }
  expect decision.next_change == changes.min()
  expect decision.standings.map(standing => standing.command) == commands
  for at, standing in decision.standings {
    expect standing.status
      == expected_status(commands[at], commands[..at], best?.source, wanted, @last_value)
    check_status(standing.command, standing.status, decision, wanted)
  }
}

// `better` is the commands that rank above this one, from the best down.
fn expected_status(
  command: Command<Int>,
  better: [Command<Int>],
  winner: Source?,
  wanted: Int,
  value: Int,
) -> Status {
  priority = winner?.priority else -1
  if winner is some(by) and by != command.source and command.source.priority <= priority {
    is_obeyed = command.demand is :range(_, _) and permits(command, value)
    return if is_obeyed { :obeyed } else { :overridden(by) }
  }

  if permits(command, value) { return :obeyed }
  if permits(command, wanted) { return :waiting }
  in_the_way = better.filter(other => {
    other.source.priority > priority
      and not all_values.any(level => permits(command, level) and permits(other, level))
  })

  at_its_end = in_the_way.first_where(other => {
    permits(other, wanted) and not (permits(other, wanted - 1) and permits(other, wanted + 1))
  })

  :limited((at_its_end else in_the_way[0]).source)
}

// What any status has to meet, whatever rule picked it.
fn check_status(command: Command<Int>, status: Status, decision: Decision<Int>, wanted: Int) {
  match status {
    :obeyed => expect permits(command, decision.value)
    :overridden(by) => expect decision.winner == by
      and by != command.source
      and by.priority >= command.source.priority
    :limited(by) => {
      better = decision.standings.first_where(standing => standing.command.source == by)
        else panic("the limiter has a command")
      expect by.priority >= command.source.priority and better.command.demand is :range(_, _)
      expect not all_values.any(value => permits(command, value) and permits(better.command, value))
    }
    :waiting => expect decision.held_until is not none and permits(command, wanted)
  }
}

fn random_value(edit rng: random.Rng) -> Int {
  if rng.below(3) == 0 { 0 } else { all_values[rng.below(all_values.size)] }
}

fn random_demand(edit rng: random.Rng) -> Demand<Int> {
  a = random_value(edit rng)
  b = random_value(edit rng)
  if rng.below(2) == 0 { :value(a) } else { :range(min(a, b), max(a, b)) }
}

test "a board agrees with the model through a long run of calls" (seed: u32) {
  var rng = random.new(seed), board = Board<Int>.new(), models = Map<Text, Model>()
  for name in ["a", "b", "c"] {
    fallback = random_value(edit rng)
    hold = Hold {
      off: 0,
      priority: rng.below(5),
      min_on: rng.below(9) * 1m,
      min_off: rng.below(9) * 1m,
    }

    board.add_target(name, fallback, hold)
    models[name] = Model { fallback, hold, last_value: fallback }
  }

  // A group's name spells out its targets.
  board.add_group("ab", ["a", "b"])
  board.add_group("abc", ["ab", "b", "c"])

  var now = minute(0)
  for _ in 0..300 {
    address = ["a", "b", "c", "ab", "abc"][rng.below(5)]
    source = Source { name: ["x", "y"][rng.below(2)], priority: rng.below(5) }
    until = if rng.below(4) == 0 { none } else { some(now + rng.below(8) * 1m) }
    command = Command { source, demand: random_demand(edit rng), until }
    is_write = rng.below(3) > 0
    if is_write {
      board.write(address, source, command.demand, until)
    } else {
      board.release(address, source)
    }

    for name, edit model in models {
      if not address.contains(name) { continue }
      model.newest_first.retain(other => other.source != source)
      if is_write { model.newest_first.insert(0, command) }
    }

    if rng.below(4) == 0 { continue }
    now += rng.below(3) * 1m
    report = board.decide(now)
    for name, edit model in models { model.check(report.decisions[name], now) }
    check_next_change(board, now)
  }
}

// The report stays the same right up to its next change, and is different then.
fn check_next_change(take board: Board<Int>, now: Moment) {
  report = board.decide(now)
  expect board.decide((report.next_change else (now + 1000h)) - 1us) == report
  if report.next_change is some(next) { expect next > now and board.decide(next) != report }
}
