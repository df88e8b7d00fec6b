// What sources ask for, and which of them gets its way.

// Someone who gives commands. A larger priority outranks a smaller one. The same name at two
// priorities is two sources.
pub data Source { name: Text, priority: Int }

// Whether a source is strictly above another, where none is the fallback, which is below them all.
pub fn Source.is_above(self, other: Source?) -> Bool {
  if other is some(source) { @priority > source.priority } else { true }
}

// A value to take, or the lowest and highest values that lower priorities are allowed.
pub type Demand<V: Ordered + Copy + Owned> = value(V) | range(V, V)

pub fn Demand.is_met_by(self, value: V) -> Bool {
  match self {
    :value(asked) => value == asked
    :range(low, high) => low <= value <= high
  }
}

pub data Command<V: Ordered + Copy + Owned> {
  source: Source,
  demand: Demand<V>,
  until: Moment? = none,
}

pub fn Command.stands_at(self, now: Moment) -> Bool {
  if @until is some(expiry) { now < expiry } else { true }
}

// The value that some commands add up to.
pub data Choice<V: Ordered + Copy + Owned> {
  value: V,
  winner: Source? = none,   // Whose value it started as, or none for the fallback.
  limiter: Source? = none,  // The highest source whose range moved it.
}

// The commands are in rising order of rank, so each one has its say over all that came before. That
// also settles two ranges that don't overlap: the value ends at the nearest end of the higher one.
pub fn choose<V: Ordered + Copy + Owned>(commands: [Command<V>], fallback: V) -> Choice<V> {
  var choice = Choice { value: fallback }
  for command in commands {
    match command.demand {
      :value(value) => choice = Choice { value, winner: command.source }
      :range(low, high) => if command.source.is_above(choice.winner) {
        if not command.demand.is_met_by(choice.value) { choice.limiter = command.source }
        choice.value = limit(choice.value, low, high)
      }
    }
  }

  choice
}

pub fn limit<V: Ordered + Copy + Owned>(value: V, low: V, high: V) -> V {
  if value < low { low } else if value > high { high } else { value }
}
