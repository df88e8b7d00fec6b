// The words that the claims are written in. They call none of the code that they judge.
import ./commands { Command, Demand, Source }
import ./hold { Hold }

// Priorities never fall, no source has two commands, and no range is backward.
pub spec fn is_ranked<V: Ordered + Copy + Owned>(commands: [Command<V>]) -> Bool {
  (every command in commands { is_valid(command.demand) }) and every i in 0..commands.size {
    every j in 0..i {
      commands[j].source.priority <= commands[i].source.priority
        and commands[j].source != commands[i].source
    }
  }
}

pub spec fn is_valid<V: Ordered + Copy + Owned>(demand: Demand<V>) -> Bool {
  match demand {
    :value(value) => value == value
    :range(low, high) => low <= high
  }
}

// Neither the fallback nor off is a NaN, and no minimum time is negative.
pub spec fn is_valid_target<V: Ordered + Copy + Owned>(fallback: V, hold: Hold<V>?) -> Bool {
  fallback == fallback
    and if hold is some(given) {
      given.off == given.off and given.min_on >= 0s and given.min_off >= 0s
    } else {
      true
    }
}

// The winner is the source of the best-ranked value, and is none only if nobody commands a value.
pub spec fn is_winner<V: Ordered + Copy + Owned>(commands: [Command<V>], winner: Source?) -> Bool {
  winner == commands.last_where(command => command.demand is :value(_))?.source
}

// The value is the winner's, or else the fallback, unless a range from above excludes that.
pub spec fn follows_winner<V: Ordered + Copy + Owned>(
  commands: [Command<V>],
  fallback: V,
  winner: Source?,
  value: V,
) -> Bool {
  (winner is not none or value == fallback or is_excluded(commands, winner, fallback))
    and every command in commands {
      if winner == command.source and command.demand is :value(asked) {
        value == asked or is_excluded(commands, winner, asked)
      }
    }
}

pub spec fn is_excluded<V: Ordered + Copy + Owned>(
  commands: [Command<V>],
  winner: Source?,
  value: V,
) -> Bool {
  any command in commands {
    outranks(command.source, winner?.priority)
      and command.demand is :range(low, high)
      and (value < low or value > high)
  }
}

// The value is in every range above this priority, unless a better range lies wholly to one side of
// that range and has taken the value there.
pub spec fn obeys_ranges<V: Ordered + Copy + Owned>(
  commands: [Command<V>],
  priority: Int?,
  value: V,
) -> Bool {
  every i in 0..commands.size {
    if outranks(commands[i].source, priority) and commands[i].demand is :range(low, high) {
      low <= value <= high or any j in i + 1..commands.size {
        commands[j].demand is :range(better_low, better_high)
          and (better_high <= value < low or high < value <= better_low)
      }
    }
  }
}

// A priority of none is the fallback's.
pub spec fn outranks(source: Source, priority: Int?) -> Bool {
  not (priority is some(other) and other >= source.priority)
}

pub spec fn has_expired<V: Ordered + Copy + Owned>(command: Command<V>, now: Moment) -> Bool {
  command.until is some(expiry) and expiry <= now
}

pub spec fn objects_to<V: Ordered + Copy + Owned>(command: Command<V>, value: V) -> Bool {
  match command.demand {
    :value(asked) => value != asked
    :range(low, high) => value < low or value > high
  }
}

// One of the commands asks for this value, or is a range that ends at it.
pub spec fn is_named<V: Ordered + Copy + Owned>(commands: [Command<V>], value: V) -> Bool {
  is_range_end(commands, value)
    or any command in commands { command.demand is :value(asked) and value == asked }
}

pub spec fn is_range_end<V: Ordered + Copy + Owned>(commands: [Command<V>], value: V) -> Bool {
  any command in commands {
    command.demand is :range(low, high) and (value == low or value == high)
  }
}

// None means never.
pub spec fn is_no_later(a: Moment?, b: Moment?) -> Bool {
  if b is some(deadline) { a is some(moment) and moment <= deadline } else { true }
}
