// What sources ask for, and which of them gets its way.

// Someone who gives commands. A larger priority outranks a smaller one. The same name at two
// priorities is two sources.
pub data Source { name: Text, priority: Int }

pub type Demand<V: Ordered + Copy + Owned> = value(V)

pub data Command<V: Ordered + Copy + Owned> {
  source: Source,
  demand: Demand<V>,
  until: Moment? = none,
}

pub fn Command.stands_at(self, now: Moment) -> Bool {
  if @until is some(expiry) { now < expiry } else { true }
}

// The value that some commands add up to. With no winner, it came from the fallback.
pub data Choice<V: Ordered + Copy + Owned> { value: V, winner: Source? = none }

// The commands are in rising order of rank, so each one has its say over all that came before.
pub fn choose<V: Ordered + Copy + Owned>(commands: [Command<V>], fallback: V) -> Choice<V> {
  var choice = Choice { value: fallback }
  for command in commands {
    match command.demand {
      :value(value) => choice = Choice { value, winner: command.source }
    }
  }

  choice
}
