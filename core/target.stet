// One setting, and the commands that stand on it.
import ./commands { Command, Demand, Source, choose }
import ./decision { Decision }
import ./refusal { Refusal, check_value }

pub type Target<V: Ordered + Copy + Owned> {
  pub readonly fallback: V,
  // In rising order of rank: by priority, and then by when they were written.
  pub readonly commands: List<Command<V>> = [],
}

// The fallback is the value when nobody commands one.
pub fn Target.new(fallback: V) -> Target<V> fails Refusal {
  check_value(fallback)
  Target { fallback }
}

// Writes a source's command, in place of any that it had.
pub fn Target.write(edit self, source: Source, demand: Demand<V>) fails Refusal {
  match demand {
    :value(value) => check_value(value)
  }

  @release(source)
  at = @commands.find_where(other => other.source.priority > source.priority) else @commands.size
  @commands.insert(at, Command { source, demand })
}

// Withdraws a source's command, if it has one.
pub fn Target.release(edit self, source: Source) {
  @commands.retain(command => command.source != source)
}

pub fn Target.decide(self) -> Decision<V> {
  choice = choose(@commands, @fallback)
  Decision { value: choice.value, winner: choice.winner }
}
