// Laws about several calls. This file is only here for its proofs, and users can't import it.
// Every target and board that a caller can make is sound, so requiring that leaves none out.
import json { Json }
import ./core/board { Board, Report }
import ./core/commands { Command, Demand, Source, choose }
import ./core/decision { Decision }
import ./core/hold { Hold }
import ./core/rules {
  has_expired, is_excluded, is_inside_ranges, is_named, is_range_end, is_toward_off, is_winner,
}
import ./core/save { is_exact }
import ./core/target { Target, hold_end_of, level_of }

// Any call that changes a lone target. The moments needn't be in order.
pub type Call<V: Ordered + Copy + Owned> =
  | write(Source, Demand<V>, Moment?)
  | release(Source)
  | extend(Source, Moment, Duration)
  | decide(Moment)

// Makes a call, and returns the moment and the answer if it was a decision. A refusal is ignored.
fn make_call<V: Ordered + Copy + Owned>(
  edit target: Target<V>,
  call: Call<V>,
) -> (Moment, Decision<V>)? {
  match call {
    :write(source, demand, until) => target.write(source, demand, until) catch _ {}
    :release(source) => target.release(source)
    :extend(source, now, length) => _ = target.extend(source, now, length)
    :decide(now) => return (now, target.decide(now))
  }

  none
}

// Once a source's command has been seen to expire, that source has no say until it writes again.
pub fn expiry_is_final<V: Ordered + Copy + Owned>(
  edit target: Target<V>,
  expired: Source,
  now: Moment,
  calls: [Call<V>],
) {
  proved require target.is_sound()
  proved require any command in target.commands {
    command.source == expired and has_expired(command, now)
  }

  claim every command in target.commands { command.source != expired }

  _ = target.decide(now)
  for call in calls {
    if call is :write(source, _, _) and source == expired { continue }
    _ = make_call(edit target, call)
  }
}

// Asking for more time takes the target from nobody, and brings back no expired command: a decision
// at that moment has the winner that it would have had anyway, and no other sources.
pub fn more_time_gives_no_new_say<V: Ordered + Copy + Owned>(
  edit target: Target<V>,
  source: Source,
  now: Moment,
  length: Duration,
) -> Bool {
  proved require target.is_sound()
  claim result

  var left_alone = copy target
  _ = target.extend(source, now, length)
  proof same_winner(target.commands, left_alone.commands, now)
  if target.decide(now).winner != left_alone.decide(now).winner { return false }
  target.commands.all(command => left_alone.commands.any(other => other.source == command.source))
}

// The winner doesn't depend on how long a standing command has left.
proof fn same_winner<V: Ordered + Copy + Owned>(a: [Command<V>], b: [Command<V>], now: Moment) {
  require a.size == b.size and every at, command in a {
    command.source == b[at].source
      and command.demand == b[at].demand
      and has_expired(command, now) == has_expired(b[at], now)
  }

  claim every winner: Source? {
    is_winner(a.filter(command => not has_expired(command, now)), winner)
      == is_winner(b.filter(command => not has_expired(command, now)), winner)
  }

  if a.size > 0 { same_winner(a[..a.size - 1], b[..b.size - 1], now) }
}

// Looking only at the values that are returned, no two switches are closer than the minimum time,
// unless a command above the hold's priority stands at the second.
pub fn minimum_times_are_kept<V: Ordered + Copy + Owned>(
  fallback: V,
  hold: Hold<V>,
  calls: [Call<V>],
) -> Bool {
  claim result

  var target = Target.new(fallback, hold) catch _ { return true }
  var was_off = fallback == hold.off, may_switch_at: Moment? = none
  for call in calls {
    invariant target.is_sound() and target.hold == hold
    invariant (level_of(target) == hold.off) == was_off and hold_end_of(target) == may_switch_at

    (now, decision) = make_call(edit target, call) else continue
    is_off = decision.value == hold.off
    if is_off != was_off {
      is_early = may_switch_at is some(end) and now < end
      may_yield = target.commands.any(command => command.source.priority > hold.priority)
      if is_early and not may_yield { return false }
      was_off = is_off
      may_switch_at = now + if is_off { hold.min_off } else { hold.min_on }
    }

    // A time that has been served stays served, even if the clock is then set back.
    if may_switch_at is some(end) and end <= now { may_switch_at = none }
  }

  true
}

// Looking only at the values that are returned, a held level moves only if a standing range rules
// it out, and then to the end of a standing range. Any other move is to the fallback, or to a level
// that a standing command names. So a command that's gone never moves the equipment again.
pub fn only_standing_commands_move_a_level<V: Ordered + Copy + Owned>(
  fallback: V,
  hold: Hold<V>?,
  calls: [Call<V>],
) -> ProofOnly<Bool> {
  claim result

  var target = Target.new(fallback, hold) catch _ { return proof_only(true) }
  spec var level = fallback
  spec var is_kept = true
  for call in calls {
    invariant target.is_sound() and target.fallback == fallback
    invariant is_kept and level_of(target) == level

    spec commands = target.commands
    (now, decision) = make_call(edit target, call) else continue
    spec standing = commands.filter(command => not has_expired(command, now))
    spec may_move = if decision.held_until is none {
      decision.value == fallback or is_named(standing, decision.value)
    } else {
      is_excluded(standing, none, level) and is_range_end(standing, decision.value)
    }

    spec is_kept = is_kept and (decision.value == level or may_move)
    spec level = decision.value
  }

  proof_only(is_kept)
}

// Looking only at the values that are returned, a held level only ever moves toward off, and is
// inside every range that stands above the hold.
pub fn a_held_level_only_moves_toward_off<V: Ordered + Copy + Owned>(
  fallback: V,
  hold: Hold<V>,
  calls: [Call<V>],
) -> ProofOnly<Bool> {
  claim result

  var target = Target.new(fallback, hold) catch _ { return proof_only(true) }
  spec var level = fallback
  spec var is_kept = true
  for call in calls {
    invariant is_kept and level_of(target) == level

    spec commands = target.commands
    (now, decision) = make_call(edit target, call) else continue
    spec standing = commands.filter(command => not has_expired(command, now))
    spec is_safe = is_toward_off(hold.off, level, decision.value)
      and is_inside_ranges(standing, hold.priority, decision.value)
    spec is_kept = is_kept and (decision.held_until is none or is_safe)
    spec level = decision.value
  }

  proof_only(is_kept)
}

// A caller who sleeps until the next change misses nothing.
pub fn nothing_changes_early<V: Ordered + Copy + Owned>(
  edit target: Target<V>,
  now: Moment,
  later: Moment,
) -> Bool {
  require now <= later
  proved require target.is_sound()
  claim result

  first = target.decide(now)
  if first.next_change is some(next) and next <= later { return true }
  spec before = target
  prove every command in target.commands { not has_expired(command, later) }
  second = target.decide(later)
  prove identical(target.commands, before.commands)
  prove if first.held_until is none { second.held_until is none }  // This shortens the next proof.
  second == first
}

// This can't be a claim of `Target.decide`, since it needs a `proved require` that every importer
// would then have to prove.
pub fn a_lone_decision_never_panics<V: Ordered + Copy + Owned>(
  edit target: Target<V>,
  now: Moment,
) {
  proved require target.is_sound()
  claim never panics

  _ = target.decide(now)
}

// Any call that changes a board, apart from `restore`, which has its own laws below.
pub type RoutineCall<V: Ordered + Copy + Owned> =
  | add_target(Text, V, Hold<V>?)
  | add_group(Text, List<Text>)
  | write(Text, Source, Demand<V>, Moment?)
  | release(Text, Source)
  | release_everywhere(Source)
  | extend(Text, Source, Moment, Duration)
  | decide(Moment)

// Through any routine calls, a target on a board gives the same decisions as a lone one that gets
// just the calls that reach it. So the laws above hold on a board too.
pub fn a_target_on_a_board_acts_as_if_alone<V: Ordered + Copy + Owned>(
  edit board: Board<V>,
  name: Str,
  fallback: V,
  hold: Hold<V>?,
  calls: [RoutineCall<V>],
) -> Bool {
  require not board.has(name)
  proved require board.is_sound()
  claim result

  var alone = Target.new(fallback, hold) catch _ { return true }
  board.add_target(name, fallback, hold) catch _ { return false }
  for call in calls {
    invariant board.is_sound() and identical(board.target(name), some(alone))

    match call {
      :add_target(other, its_fallback, its_hold) => {
        board.add_target(other, its_fallback, its_hold) catch _ {}
      }
      :add_group(other, members) => board.add_group(other, members) catch _ {}
      :write(address, source, demand, until) => {
        if is_sent_to(board, address, name) {
          alone.write(source, demand, until) catch _ {}
        }

        board.write(address, source, demand, until) catch _ {}
      }
      :release(address, source) => {
        if is_sent_to(board, address, name) { alone.release(source) }
        board.release(address, source) catch _ {}
      }
      :release_everywhere(source) => {
        alone.release(source)
        board.release_everywhere(source)
      }
      :extend(address, source, now, length) => {
        has_command = is_sent_to(board, address, name) and alone.extend(source, now, length)
        is_returned = board.extend(address, source, now, length).has(name) catch _ { false }
        if is_returned != has_command { return false }
      }
      :decide(now) => if board.decide(now).decisions.get(name) != alone.decide(now) { return false }
    }
  }

  true
}

fn is_sent_to<V: Ordered + Copy + Owned>(board: Board<V>, address: Str, name: Str) -> Bool {
  board.targets_of(address).has(name) catch _ { false }
}

// This covers a board's own code, as well as its targets'. In particular, a command finds every
// target that its name reaches.
pub fn routine_calls_never_panic<V: Ordered + Copy + Owned>(
  edit board: Board<V>,
  call: RoutineCall<V>,
) {
  proved require board.is_sound()
  claim never panics

  match call {
    :add_target(name, fallback, hold) => board.add_target(name, fallback, hold) catch _ {}
    :add_group(name, members) => board.add_group(name, members) catch _ {}
    :write(name, source, demand, until) => board.write(name, source, demand, until) catch _ {}
    :release(name, source) => board.release(name, source) catch _ {}
    :release_everywhere(source) => board.release_everywhere(source)
    :extend(name, source, now, length) => _ = board.extend(name, source, now, length) catch _ {}
    :decide(now) => _ = board.decide(now)
  }
}

// A caller who sleeps until a report's next change misses nothing, on any target.
pub fn no_target_changes_early<V: Ordered + Copy + Owned>(
  edit board: Board<V>,
  name: Str,
  now: Moment,
  later: Moment,
) -> Bool {
  require now <= later
  proved require board.is_sound()
  claim result

  first = board.decide(now)
  if first.next_change is some(next) and next <= later { return true }
  spec before = board.target(name)
  second = board.decide(later)
  was = first.decisions.get(name) else return not second.decisions.has(name)
  decision = second.decisions.get(name) else return false
  proof if before is some(earlier) and board.target(name) is some(target) {
    prove every command in earlier.commands { not has_expired(command, later) }
    prove identical(target.commands, earlier.commands)
    prove choose(target.commands, target.fallback) == choose(earlier.commands, earlier.fallback)
  }

  prove decision.winner == was.winner
  prove decision.held_until == was.held_until
  prove decision.value == was.value
  prove decision.next_change == was.next_change
  prove decision.standings == was.standings
  decision == was
}

// This isn't true of every type that has JSON, so it's proved here, for the types below.
proof fn values_read_back<V: Ordered + Copy + Owned + Json>() { claim is_exact<V>() }

// Nor is this, which says that no value is nested too deeply to save.
pub fn values_fit<V: Ordered + Copy + Owned + Json>(value: V) {
  claim succeeds

  _ = json.encode_deep(value)
}

// A board that isn't in use accepts any board's save, whatever their set-ups are.
pub fn every_save_is_accepted<V: Ordered + Copy + Owned + Json>(
  saved: Board<V>,
  edit board: Board<V>,
) {
  proved require saved.is_sound()
  claim succeeds == (old board).is_unused()

  proof values_read_back<V>()
  _ = board.restore(saved.save())
}

// A target with the same name, fallback and hold is identical to the saved one after a restore. So
// with the same set-up, no later write, release, extension or decision can tell the two boards
// apart.
pub fn a_restart_loses_nothing<V: Ordered + Copy + Owned + Json>(
  saved: Board<V>,
  edit board: Board<V>,
  name: Str,
) {
  proved require saved.is_sound()
  claim if succeeds and saved.target(name) is some(was) and (old board).target(name) is some(new) {
    if identical((new.fallback, new.hold), (was.fallback, was.hold)) {
      identical(board.target(name), some(was))
    }
  }

  proof values_read_back<V>()
  _ = board.restore(saved.save())
}

// Whatever else has changed, a target that still has a hold keeps its running time. Before that's
// up, only a command above the new hold switches it from its saved level.
pub fn a_restart_keeps_a_running_time<V: Ordered + Copy + Owned + Json>(
  saved: Board<V>,
  edit board: Board<V>,
  name: Str,
  now: Moment,
) -> Report<V> {
  proved require saved.is_sound() and board.is_sound()
  claim if succeeds and saved.target(name) is some(was) and hold_end_of(was) is some(end) {
    if now < end and board.target(name) is some(target) and target.hold is some(hold) {
      was_off = level_of(was) == hold.off
      is_kept = (result.decisions[name].value == hold.off) == was_off
        and (level_of(target) == hold.off) == was_off
        and hold_end_of(target) == end
      is_kept or any command in target.commands { command.source.priority > hold.priority }
    }
  }

  proof values_read_back<V>()
  _ = board.restore(saved.save())
  board.decide(now)
}

type Celsius = Decimal(2)

// Generic code is only proved for the types that it's called with. F64 isn't here, since the claims
// don't allow for the NaNs that the package refuses.
pub fn laws_hold_for_each_type() {
  call_each_law<Int>(0)
  call_each_law<Celsius>(0.00)
  call_each_law<Bool>(false)
  call_each_law<Text>("")
}

fn call_each_law<V: Ordered + Copy + Owned + Json>(value: V) {
  now = Moment.epoch()
  source = Source { name: "any", priority: 0 }
  var target = Target.new(value), board = Board<V>.new()
  target.write(source, :value(value), until: now)
  expiry_is_final(edit target, source, now, [])
  _ = more_time_gives_no_new_say(edit target, source, now, 0s)
  _ = minimum_times_are_kept(value, Hold { off: value, priority: 0 }, [])
  _ = only_standing_commands_move_a_level(value, none, [])
  _ = a_held_level_only_moves_toward_off(value, Hold { off: value, priority: 0 }, [])
  a_lone_decision_never_panics(edit target, now)
  _ = nothing_changes_early(edit target, now, now)
  _ = a_target_on_a_board_acts_as_if_alone(edit board, "any", value, none, [])
  routine_calls_never_panic(edit board, :decide(now))
  _ = no_target_changes_early(edit board, "any", now, now)

  values_fit(value)
  var restored = Board<V>.new()
  a_restart_loses_nothing(board, edit restored, "any")
  _ = a_restart_keeps_a_running_time(board, edit restored, "any", now)
  every_save_is_accepted(board, edit restored)
}
