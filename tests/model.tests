// Compares a board with a slow model that shares none of its code. The model keeps commands in the
// order that they came, and works from the top down by crossing out values that ranges forbid.
import json { Json }
import random
import ranked { Board, Command, Decision, Demand, Hold, Source, Standing, Status }
import ./helpers { Celsius, minute }

// Any of these can be off, so there may be values on both sides of it, or only on one.
const all_values: List<Int> = [0, 1, 2, 3, 4, 5]

type Model {
  fallback: Int,
  hold: Hold<Int>?,
  newest_first: List<Command<Int>> = [],
  last_value: Int,
  last_free_priority: Int = -1,
  may_switch_at: Moment? = none,
}

fn Model.release(edit self, source: Source) {
  @newest_first.retain(command => command.source != source)
}

fn Model.extend(edit self, source: Source, now: Moment, length: Duration) -> Bool {
  for edit command in @newest_first {
    if command.source != source { continue }
    end = command.until else return true
    time_left = end - now
    if 0s < time_left < length { command.until = now + length }
    return time_left > 0s
  }

  false
}

fn Model.best_first(self) -> List<Command<Int>> {
  @newest_first.sorted_by(command => -command.source.priority)
}

// The value nearest to `asked` that the ranges allow, when each only narrows what the better ones
// left.
fn nearest_allowed(asked: Int, best_first: [Command<Int>]) -> Int {
  var allowed = copy all_values
  for command in best_first {
    :range(low, high) = command.demand else continue
    gap = allowed.map(value => distance(value, low, high)).min()
    allowed.retain(value => distance(value, low, high) == gap)
  }

  allowed.min_by(value => (value - asked).abs()) else panic("some value is always left")
}

fn distance(value: Int, low: Int, high: Int) -> Int { max(0, max(low - value, value - high)) }

fn permits(command: Command<Int>, value: Int) -> Bool {
  match command.demand {
    :value(asked) => value == asked
    :range(low, high) => distance(value, low, high) == 0
  }
}

// The value that a running hold keeps, or none if the wanted one may go through. `priority` is the
// winner's.
fn Model.held_value(self, wanted: Int, priority: Int) -> Int? {
  hold = try @hold
  was_off = @last_value == hold.off
  if @may_switch_at is none or (wanted == hold.off) == was_off or priority > hold.priority {
    return none
  }

  side = (@last_value - hold.off).sign()
  kept = nearest_allowed(@last_value, @best_first().filter(command => {
    command.source.priority > hold.priority
      or (command.source.priority > min(priority, @last_free_priority)
        and all_values.any(value => permits(command, value) and (value - hold.off).sign() == side))
  }))

  if (kept == hold.off) != was_off { return none }
  [kept, @last_value].min_by(value => (value - hold.off).abs())
}

// What any held level has to meet, whatever rule picked it.
fn Model.check_held_level(self, hold: Hold<Int>, level: Int) {
  expect min(hold.off, @last_value) <= level <= max(hold.off, @last_value)
  for command in @newest_first {
    if command.source.priority > hold.priority { expect permits(command, level) }
  }
}

// A time that has been served stays served, even if the clock is then set back.
fn Model.forget_served_time(edit self, now: Moment) {
  if @may_switch_at is some(end) and end <= now { @may_switch_at = none }
}

// Works out the decision at this moment, and expects the real one to agree.
fn Model.check(edit self, decision: Decision<Int>, now: Moment) {
  @newest_first.retain(command => not (command.until is some(end) and end <= now))
  commands = @best_first()
  best = commands.first_where(command => command.demand is :value(_))
  priority = best?.source.priority else -1
  asked = if best?.demand is some(:value(value)) { value } else { @fallback }
  wanted = nearest_allowed(asked, commands.filter(command => command.source.priority > priority))

  if decision.held_until is not none and @hold is some(hold) {
    @check_held_level(hold, decision.value)
  }

  @forget_served_time(now)
  held = @held_value(wanted, priority)
  held_until = if held is none { none } else { @may_switch_at }
  if held is none {
    if @hold is some(hold) and (wanted == hold.off) != (@last_value == hold.off) {
      @may_switch_at = now + if wanted == hold.off { hold.min_off } else { hold.min_on }
      @forget_served_time(now)
    }

    @last_free_priority = priority
  }

  @last_value = held else wanted
  var changes = commands.filter_map(command => command.until)
  if held_until is some(end) { changes.push(end) }
  expect decision.value == @last_value
  expect decision.winner == best?.source
  expect decision.held_until == held_until
  expect decision.next_change == changes.min()
  expect decision.standings.map(standing => standing.command) == commands
  for at, standing in decision.standings {
    expect standing.status
      == expected_status(commands[at], commands[..at], best?.source, wanted, @last_value)
    check_status(standing.command, standing.status, decision, wanted)
  }
}

// `better` is the commands that rank above this one, from the best down.
fn expected_status(
  command: Command<Int>,
  better: [Command<Int>],
  winner: Source?,
  wanted: Int,
  value: Int,
) -> Status {
  priority = winner?.priority else -1
  if winner is some(by) and by != command.source and command.source.priority <= priority {
    is_obeyed = command.demand is :range(_, _) and permits(command, value)
    return if is_obeyed { :obeyed } else { :overridden(by) }
  }

  if permits(command, value) { return :obeyed }
  if permits(command, wanted) { return :waiting }
  in_the_way = better.filter(other => {
    other.source.priority > priority
      and not all_values.any(level => permits(command, level) and permits(other, level))
  })

  at_its_end = in_the_way.first_where(other => {
    permits(other, wanted) and not (permits(other, wanted - 1) and permits(other, wanted + 1))
  })

  :limited((at_its_end else in_the_way[0]).source)
}

// What any status has to meet, whatever rule picked it.
fn check_status(command: Command<Int>, status: Status, decision: Decision<Int>, wanted: Int) {
  match status {
    :obeyed => expect permits(command, decision.value)
    :overridden(by) => expect decision.winner == by
      and by != command.source
      and by.priority >= command.source.priority
    :limited(by) => {
      better = decision.standings.first_where(standing => standing.command.source == by)
        else panic("the limiter has a command")
      expect by.priority >= command.source.priority and better.command.demand is :range(_, _)
      expect not all_values.any(value => permits(command, value) and permits(better.command, value))
    }
    :waiting => expect decision.held_until is not none and permits(command, wanted)
  }
}

// A board and its targets' models, which are given the same random calls. Where the board has a
// value, a model has that value's position in `levels`.
type Run<V: Ordered + Copy + Owned> {
  levels: List<V>,  // In rising order, and no more of them than all_values has.
  rng: random.Rng,
  off: Int,  // Every hold's. It's drawn more often than the other values, so that targets switch.
  board: Board<V>,
  models: Map<Text, Model> = Map(),
  reach: Map<Text, List<Text>> = Map(),  // The targets that each name stands for.
  now: Moment = minute(0),
}

fn Run.position_of(self, value: V) -> Int {
  @levels.find(value) else panic("a board makes up no values")
}

fn Run.in_positions(self, decision: Decision<V>) -> Decision<Int> {
  Decision { value, winner, held_until, next_change, .. } = decision
  standings = decision.standings.map(standing => {
    Command { source, demand, until } = standing.command
    command = Command { source, demand: convert(demand, level => @position_of(level)), until }
    Standing { command, status: standing.status }
  })

  Decision { value: @position_of(value), winner, held_until, next_change, standings }
}

fn convert<A: Ordered + Copy + Owned, B: Ordered + Copy + Owned>(
  demand: Demand<A>,
  f: fn(A) -> B,
) -> Demand<B> {
  match demand {
    :value(value) => :value(f(value))
    :range(low, high) => :range(f(low), f(high))
  }
}

fn Run.random_value(edit self) -> Int {
  if @rng.below(3) == 0 { @off } else { @rng.below(@levels.size) }
}

fn Run.random_demand(edit self) -> Demand<Int> {
  a = @random_value()
  b = @random_value()
  if @rng.below(2) == 0 { :value(a) } else { :range(min(a, b), max(a, b)) }
}

fn Run.random_source(edit self) -> Source {
  Source { name: ["x", "y"][@rng.below(2)], priority: @rng.below(5) }
}

fn Run.random_name(edit self) -> Text { @reach.key_at(@rng.below(@reach.size)) }

fn Run.random_hold(edit self, has_hold: Bool) -> Hold<Int>? {
  (min_on, min_off) = (@rng.below(9) * 1m, @rng.below(9) * 1m)
  if has_hold { Hold { off: @off, priority: @rng.below(5), min_on, min_off } } else { none }
}

fn Run.add_to_board(edit self, name: Str, fallback: Int, hold: Hold<Int>?) {
  @board.add_target(name, @levels[fallback], hold.map(given => {
    Hold { off, priority, min_on, min_off } = given
    Hold { off: @levels[off], priority, min_on, min_off }
  }))
}

fn Run.add_target(edit self, name: Str, has_hold: Bool) {
  (fallback, hold) = (@random_value(), @random_hold(has_hold))
  @add_to_board(name, fallback, hold)
  @models[name] = Model { fallback, hold, last_value: fallback }
  @reach[name] = [name]
}

fn Run.add_group(edit self, name: Str, members: [Text]) {
  @board.add_group(name, members)
  @reach[name] = members.flat_map(member => @reach[member])
}

// Sets up a new board as the models say, and restores the old one's save into it.
fn Run.restart<V: Ordered + Copy + Owned + Json>(edit self) {
  text = @board.save()
  @board = Board.new()
  for name, model in copy @models { @add_to_board(name, model.fallback, model.hold) }
  for name, members in @reach {
    if not @models.has(name) { @board.add_group(name, members) }
  }

  expect @board.restore(text.first_bytes(@rng.below(text.size))) fails :unreadable_save
  expect @board.restore(text) == []
  expect @board.restore(text) fails :already_in_use
}

// Gives the models a new order, and new fallbacks and holds, for the next restart to set up.
fn Run.change_set_up(edit self) {
  if @rng.below(3) == 0 { @off = @random_value() }
  var names = @models.keys()
  @rng.shuffle(edit names)
  @models = Map.of(names, name => (name, @models[name]))
  for name in names {
    (fallback, hold) = (@random_value(), @random_hold(has_hold: @rng.below(4) > 0))
    @models[name] = Model { ..@models[name], fallback, hold }
    if hold is none { @models[name].may_switch_at = none }
  }
}

fn Run.write(edit self) {
  name = @random_name()
  until = if @rng.below(4) == 0 { none } else { some(@now + @rng.below(8) * 1m) }
  command = Command { source: @random_source(), demand: @random_demand(), until }
  @board.write(name, command.source, convert(command.demand, at => @levels[at]), until)
  for member in @reach[name] {
    @models[member].release(command.source)
    @models[member].newest_first.insert(0, command)
  }
}

fn Run.release(edit self) {
  (name, source) = (@random_name(), @random_source())
  @board.release(name, source)
  for member in @reach[name] { @models[member].release(source) }
}

fn Run.release_everywhere(edit self) {
  source = @random_source()
  @board.release_everywhere(source)
  for _, edit model in @models { model.release(source) }
}

// The moment may be well after the last decision, or before it.
fn Run.extend(edit self) {
  (name, source) = (@random_name(), @random_source())
  (now, length) = (@now + (@rng.below(6) - 1) * 1m, (@rng.below(12) - 2) * 1m)
  var expected = Set<Text>()
  for member in @reach[name] {
    if @models[member].extend(source, now, length) { expected.add(member) }
  }

  expect @board.extend(name, source, now, length) == expected
}

// The models aren't told of these, so any change that one makes shows at the next decision.
fn Run.make_refused_calls(edit self) {
  (name, source) = (@random_name(), @random_source())
  (low, high) = (@levels[0], @levels[1])
  bad_hold = Hold { off: low, priority: 0, min_on: -1s }
  expect @board.write(name, source, :range(high, low)) fails :empty_range
  expect @board.write("new", source, :value(low)) fails :unknown_name("new")
  expect @board.release("new", source) fails :unknown_name("new")
  expect @board.extend("new", source, @now, 1h) fails :unknown_name("new")
  expect @board.add_target(name, low) fails :name_taken(name)
  expect @board.add_target("new", low, bad_hold) fails :negative_time
  expect @board.add_group(name, []) fails :name_taken(name)
  expect @board.add_group("new", [name, "new"]) fails :unknown_name("new")
  expect not @board.has("new")
}

fn Run.decide(edit self) {
  @now += if @rng.below(12) == 0 { @rng.below(10) * -1m } else { @rng.below(3) * 1m }
  report = @board.decide(@now)
  expect report.decisions.keys() == @models.keys()
  for name, decision in report.decisions {
    positions = @in_positions(decision)
    @models[name].check(positions, @now)
  }

  expect report.next_change == report.decisions.filter_map((_, one) => one.next_change).min()
  check_next_change(@board, @now)
}

test "a board agrees with the model through a long run of calls" (seed: u32) {
  check_long_run<Int>(seed, [-2, -1, 0, 1, 2, 3])
}

test "a board of Decimals agrees with the model" (seed: u32) {
  check_long_run<Celsius>(seed, [-18.00, -0.01, 0.00, 0.01, 20.05, 20.50])
}

test "a board of floats agrees with the model" (seed: u32) {
  check_long_run<F64>(seed, [-F64.infinity(), -0.5, 0.0, 1e-300, 21.5, F64.infinity()])
}

test "a board of Bools agrees with the model" (seed: u32) {
  check_long_run<Bool>(seed, [false, true])
}

test "a board of Texts agrees with the model" (seed: u32) {
  check_long_run<Text>(seed, ["", "cool", "heat", "heater", "idle"])
}

fn check_long_run<V: Ordered + Copy + Owned + Json>(seed: u32, levels: List<V>) {
  var rng = random.new(seed)
  off = rng.below(levels.size)
  var run = Run<V> { levels, rng, off, board: Board.new() }
  for name in ["a", "b", "c"] { run.add_target(name, has_hold: true) }
  run.add_target("free", has_hold: false)
  run.add_group("ab", ["a", "b"])
  run.add_group("all", ["ab", "b", "c", "free"])

  for step in 0..300 {
    // A name that's added late mustn't disturb the commands and holds that are running.
    if step == 200 { run.add_target("late", has_hold: run.rng.below(2) == 0) }
    if step == 220 {
      run.add_group("pair", [run.random_name(), run.random_name()])
    }

    match run.rng.below(24) {
      0 => run.make_refused_calls()
      1..=2 => run.release_everywhere()
      3..=7 => run.release()
      else => run.write()
    }

    if run.rng.below(3) == 0 { run.extend() }

    // The models aren't told of a restart, unless it changes the set-up.
    match run.rng.below(40) {
      0..=1 => run.restart()
      2 => {
        run.change_set_up()
        run.restart()
      }
      else => {}
    }

    if run.rng.below(4) > 0 { run.decide() }
  }
}

// The report stays the same right up to its next change, and is different then.
fn check_next_change<V: Ordered + Copy + Owned>(take board: Board<V>, now: Moment) {
  report = board.decide(now)
  expect board.decide((report.next_change else (now + 1000h)) - 1us) == report
  if report.next_change is some(next) { expect next > now and board.decide(next) != report }
}
