// One setting, and the commands that stand on it.
import ./commands { Choice, Command, Demand, Source, choose }
import ./decision { Decision, earlier, explain }
import ./hold { Hold }
import ./refusal { Refusal, check_demand, check_hold, check_value }
import ./rules { follows_winner, has_expired, is_ranked, is_valid, is_winner, obeys_ranges }

pub type Target<V: Ordered + Copy + Owned> {
  pub readonly fallback: V,
  pub readonly hold: Hold<V>?,
  // In rising order of rank: by priority, and then by when they were written.
  pub readonly commands: List<Command<V>> = [],
  // The last choice that took effect. A hold keeps to it while another choice waits.
  accepted: Choice<V>,
  // When the running minimum time is up, if there is one.
  hold_ends: Moment? = none,
}
  claim is_ranked(@commands)

// The fallback is the value when nobody commands one. The target starts there, with no hold
// running.
pub fn Target.new(fallback: V, hold: Hold<V>? = none) -> Target<V> fails Refusal {
  check_value(fallback)
  if hold is some(given) { check_hold(given) }
  Target { fallback, hold, accepted: Choice { value: fallback } }
}

// Writes a source's command, in place of any that it had. It expires at `until`, if that's given.
pub fn Target.write(edit self, source: Source, demand: Demand<V>, until: Moment? = none)
    fails Refusal {
  spec written = Command { source, demand, until }

  claim succeeds == is_valid(demand)
  claim if fails { identical(self, old self) } else { @commands.has(written) }
  claim @commands.filter(command => command.source != source)
    == (old @commands).filter(command => command.source != source)
  claim identical(self, Target { ..old self, commands: @commands })

  check_demand(demand)
  @release(source)
  at = @commands.find_where(other => other.source.priority > source.priority) else @commands.size
  @commands.insert(at, Command { source, demand, until })
}

// Withdraws a source's command, if it has one.
pub fn Target.release(edit self, source: Source) {
  claim @commands == (old @commands).filter(command => command.source != source)
  claim identical(self, Target { ..old self, commands: @commands })

  @commands.retain(command => command.source != source)
}

// Returns the effective value at this moment, which the caller is expected to apply. A target only
// switches here, so its minimum times count from when the caller could first have acted.
pub fn Target.decide(edit self, now: Moment) -> Decision<V> {
  claim @commands == (old @commands).filter(command => not has_expired(command, now))
  claim is_winner(@commands, result.winner)
  claim if result.held_until is none {
    follows_winner(@commands, @fallback, result.winner, result.value)
      and obeys_ranges(@commands, result.winner, result.value)
  }

  // Expired commands are dropped for good, so that a clock that's set back can't revive one.
  @commands.retain(command => command.stands_at(now))
  if @hold_ends is some(end) and end <= now { @hold_ends = none }

  wanted = choose(@commands, @fallback)
  held = @held_value(wanted)
  if held is none { @accept(wanted, now) }

  held_until = if held is none { none } else { @hold_ends }
  var next_change = held_until
  for command in @commands { next_change = earlier(next_change, command.until) }

  value = held else wanted.value
  standings = explain(@commands, wanted, value)
  Decision { value, winner: wanted.winner, held_until, next_change, standings }
}

fn Target.held_value(self, wanted: Choice<V>) -> V? {
  if @hold_ends is none { return none }
  (try @hold).held_value(@commands, @accepted, wanted)
}

// Lets a choice take effect. Any switch starts a new minimum time, even one that broke a hold.
fn Target.accept(edit self, wanted: Choice<V>, now: Moment) {
  if @hold is some(hold) and hold.is_switch(@accepted.value, wanted.value) {
    @hold_ends = hold.end_for(wanted.value, now)
  }

  @accepted = wanted
}
