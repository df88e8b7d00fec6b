// One setting, and the commands that stand on it.
import ./commands { Command, Demand, Source, choose }
import ./decision { Decision, earlier }
import ./refusal { Refusal, check_demand, check_value }

pub type Target<V: Ordered + Copy + Owned> {
  pub readonly fallback: V,
  // In rising order of rank: by priority, and then by when they were written.
  pub readonly commands: List<Command<V>> = [],
}

// The fallback is the value when nobody commands one.
pub fn Target.new(fallback: V) -> Target<V> fails Refusal {
  check_value(fallback)
  Target { fallback }
}

// Writes a source's command, in place of any that it had. It expires at `until`, if that's given.
pub fn Target.write(edit self, source: Source, demand: Demand<V>, until: Moment? = none)
    fails Refusal {
  check_demand(demand)
  @release(source)
  at = @commands.find_where(other => other.source.priority > source.priority) else @commands.size
  @commands.insert(at, Command { source, demand, until })
}

// Withdraws a source's command, if it has one.
pub fn Target.release(edit self, source: Source) {
  @commands.retain(command => command.source != source)
}

// Returns the effective value at this moment.
pub fn Target.decide(edit self, now: Moment) -> Decision<V> {
  // Expired commands are dropped, and not just skipped, so a clock that's set back can't revive
  // one.
  @commands.retain(command => command.stands_at(now))
  choice = choose(@commands, @fallback)

  var next_change: Moment? = none
  for command in @commands { next_change = earlier(next_change, command.until) }

  Decision { value: choice.value, winner: choice.winner, next_change }
}
