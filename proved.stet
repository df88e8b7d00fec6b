// Laws about several calls. This file is only here for its proofs, and users can't import it.
import ./core/commands { Demand, Source, choose }
import ./core/hold { Hold }
import ./core/rules { has_expired, is_excluded, is_named, is_range_end }
import ./core/target { Target }

// Anything that a caller can do to a target. The moments needn't be in order.
pub type Call = write(Source, Demand<Int>, Moment?) | release(Source) | decide(Moment)

// Once a source's command has been seen to expire, that source has no say until it writes again.
pub fn expiry_is_final(edit target: Target<Int>, expired: Source, now: Moment, calls: [Call]) {
  proved require any command in target.commands {
    command.source == expired and has_expired(command, now)
  }

  claim every command in target.commands { command.source != expired }

  _ = target.decide(now)
  for call in calls {
    match call {
      :write(source, demand, until) => if source != expired {
        target.write(source, demand, until) catch _ {}
      }
      :release(source) => target.release(source)
      :decide(moment) => _ = target.decide(moment)
    }
  }
}

// Looking only at the values that are returned, no two switches are closer than the minimum time,
// whatever sources at or below the hold's priority do.
pub fn minimum_times_are_kept(fallback: Int, hold: Hold<Int>, calls: [Call]) -> Bool {
  claim result

  var target = Target.new(fallback, hold) catch _ { return true }
  var was_off = fallback == hold.off, may_switch_at: Moment? = none
  for call in calls {
    invariant target.hold == hold and target.is_keeping(was_off, may_switch_at)
    invariant every command in target.commands { command.source.priority <= hold.priority }

    match call {
      :write(source, demand, until) => if source.priority <= hold.priority {
        target.write(source, demand, until) catch _ {}
      }
      :release(source) => target.release(source)
      :decide(now) => {
        is_off = target.decide(now).value == hold.off
        if is_off != was_off {
          if may_switch_at is some(end) and now < end { return false }
          was_off = is_off
          may_switch_at = now + if is_off { hold.min_off } else { hold.min_on }
        }

        // A time that has been served stays served, even if the clock is then set back.
        if may_switch_at is some(end) and end <= now { may_switch_at = none }
      }
    }
  }

  true
}

// Looking only at the values that are returned, a held level moves only if a standing range rules
// it out, and then to the end of a standing range. Any other move is to the fallback, or to a level
// that a standing command names. So a command that's gone never moves the equipment again.
pub fn only_standing_commands_move_a_level(
  fallback: Int,
  hold: Hold<Int>?,
  calls: [Call],
) -> ProofOnly<Bool> {
  claim result

  var target = Target.new(fallback, hold) catch _ { return proof_only(true) }
  spec var level = fallback
  spec var is_kept = true
  for call in calls {
    invariant is_kept and target.fallback == fallback and target.is_at(level)

    match call {
      :write(source, demand, until) => target.write(source, demand, until) catch _ {}
      :release(source) => target.release(source)
      :decide(now) => {
        spec standing = target.commands.filter(command => not has_expired(command, now))
        decision = target.decide(now)
        spec may_move = if decision.held_until is none {
          decision.value == fallback or is_named(standing, decision.value)
        } else {
          is_excluded(standing, none, level) and is_range_end(standing, decision.value)
        }

        spec is_kept = is_kept and (decision.value == level or may_move)
        spec level = decision.value
      }
    }
  }

  proof_only(is_kept)
}

// A caller who sleeps until the next change misses nothing.
pub fn nothing_changes_early(edit target: Target<Int>, now: Moment, later: Moment) -> Bool {
  require now <= later
  claim result

  first = target.decide(now)
  if first.next_change is some(next) and next <= later { return true }
  spec before = target
  prove every command in target.commands { not has_expired(command, later) }
  second = target.decide(later)
  prove identical(target.commands, before.commands)
  prove choose(target.commands, target.fallback) == choose(before.commands, before.fallback)
  prove second.winner == first.winner
  prove second.held_until == first.held_until
  prove second.value == first.value
  prove second.next_change == first.next_change
  prove second.standings == first.standings
  second == first
}
