// What sources ask for, and which of them gets its way.
import ./rules { follows_winner, has_reasons, is_named, is_ranked, is_winner, obeys_ranges }

// Someone who gives commands. A larger priority outranks a smaller one. The same name at two
// priorities is two sources.
pub data Source { name: Text, priority: Int }

// Whether a source is strictly above another, where none is the fallback, which is below them all.
internal fn Source.is_above(self, other: Source?) -> Bool {
  if other is some(source) { @priority > source.priority } else { true }
}

// A value to take, or the lowest and highest values that lower priorities are allowed.
pub type Demand<V: Ordered + Copy + Owned> = value(V) | range(V, V)

internal fn Demand.is_met_by(self, value: V) -> Bool {
  match self {
    :value(asked) => value == asked
    :range(low, high) => low <= value <= high
  }
}

// Whether this is a range that allows nothing that the other demand asks for.
internal fn Demand.rules_out(self, other: Demand<V>) -> Bool {
  :range(low, high) = self else return false
  match other {
    :value(value) => value < low or value > high
    :range(other_low, other_high) => other_high < low or other_low > high
  }
}

internal fn Demand.ends_at(self, value: V) -> Bool {
  self is :range(low, high) and (value == low or value == high)
}

pub data Command<V: Ordered + Copy + Owned> {
  source: Source,
  demand: Demand<V>,
  until: Moment? = none,
}

internal fn Command.stands_at(self, now: Moment) -> Bool {
  if @until is some(expiry) { now < expiry } else { true }
}

pub fn first_expiry<V: Ordered + Copy + Owned>(commands: [Command<V>]) -> Moment? {
  commands.filter_map(command => command.until).min()
}

// The value that some commands add up to.
pub data Choice<V: Ordered + Copy + Owned> {
  value: V,
  winner: Source? = none,  // Whose value it started as, or none for the fallback.
}

// The commands are in rising order of rank, so each one has its say over all that came before. That
// also settles two ranges that don't overlap: the value ends at the nearest end of the higher one.
pub fn choose<V: Ordered + Copy + Owned>(commands: [Command<V>], fallback: V) -> Choice<V> {
  claim is_winner(commands, result.winner)
  claim result.value == fallback or is_named(commands, result.value)
  claim if is_ranked(commands) {
    follows_winner(commands, fallback, result.winner, result.value)
      and obeys_ranges(commands, result.winner?.priority, result.value)
      and has_reasons(commands, result.winner, result.value)
  }

  var choice = Choice { value: fallback }
  for command in commands {
    match command.demand {
      :value(value) => choice = Choice { value, winner: command.source }
      :range(low, high) => if command.source.is_above(choice.winner) {
        choice.value = limit(choice.value, low, high)
      }
    }
  }

  choice
}

pub fn limit<V: Ordered + Copy + Owned>(value: V, low: V, high: V) -> V {
  if value < low { low } else if value > high { high } else { value }
}
