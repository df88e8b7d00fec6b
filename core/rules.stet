// The words that the claims are written in. They call none of the code that they judge.
//
// Three words name what a claim assumes. None of them runs, and code that tests one says "check".
// - An input is valid if a call should accept it.
// - A list of commands is ranked if writes could have left it so.
// - A target or a board is sound if its parts agree, as they do after every call.
import ./commands { Choice, Command, Demand, Source }
import ./decision { Standing, Status }
import ./hold { Hold }

// Priorities never fall, no source has two commands, and no range is backward.
pub spec fn is_ranked<V: Ordered + Copy + Owned>(commands: [Command<V>]) -> Bool {
  (every command in commands { is_valid(command.demand) }) and every i in 0..commands.size {
    every j in 0..i {
      commands[j].source.priority <= commands[i].source.priority
        and commands[j].source != commands[i].source
    }
  }
}

// It has no NaN, and isn't backward. An order alone doesn't rule a NaN out, as (0, NaN) < (1, 0.0).
pub spec fn is_valid<V: Ordered + Copy + Owned>(demand: Demand<V>) -> Bool {
  match demand {
    :value(value) => value == value
    :range(low, high) => low == low and high == high and low <= high
  }
}

// Neither the fallback nor off is a NaN, and no minimum time is negative.
pub spec fn is_valid_target<V: Ordered + Copy + Owned>(fallback: V, hold: Hold<V>?) -> Bool {
  fallback == fallback
    and if hold is some(given) {
      given.off == given.off and given.min_on >= 0s and given.min_off >= 0s
    } else {
      true
    }
}

// The winner is the source of the best-ranked value, and is none only if nobody commands a value.
pub spec fn is_winner<V: Ordered + Copy + Owned>(commands: [Command<V>], winner: Source?) -> Bool {
  winner == commands.last_where(command => command.demand is :value(_))?.source
}

// The value is the winner's, or else the fallback, and is no further from that than a range from
// above makes it go.
pub spec fn follows_winner<V: Ordered + Copy + Owned>(
  commands: [Command<V>],
  fallback: V,
  winner: Source?,
  value: V,
) -> Bool {
  (winner is not none or is_pushed(commands, winner, fallback, value))
    and every command in commands {
      if winner == command.source and command.demand is :value(asked) {
        is_pushed(commands, winner, asked, value)
      }
    }
}

// The two are equal, or a range above the winner takes `from` at least as far as `to`.
spec fn is_pushed<V: Ordered + Copy + Owned>(
  commands: [Command<V>],
  winner: Source?,
  from: V,
  to: V,
) -> Bool {
  from == to or any command in commands {
    outranks(command.source, winner?.priority) and pushes(command, from, to)
  }
}

// The command is a range that allows nothing that's nearer to `from` than `to` is.
spec fn pushes<V: Ordered + Copy + Owned>(command: Command<V>, from: V, to: V) -> Bool {
  command.demand is :range(low, high) and (high <= to < from or from < to <= low)
}

pub spec fn is_excluded<V: Ordered + Copy + Owned>(
  commands: [Command<V>],
  winner: Source?,
  value: V,
) -> Bool {
  any command in commands {
    outranks(command.source, winner?.priority)
      and command.demand is :range(low, high)
      and (value < low or value > high)
  }
}

// The value is in every range above this priority, unless a better range lies wholly to one side of
// that range and has taken the value there.
pub spec fn obeys_ranges<V: Ordered + Copy + Owned>(
  commands: [Command<V>],
  priority: Int?,
  value: V,
) -> Bool {
  every i in 0..commands.size {
    if outranks(commands[i].source, priority) and commands[i].demand is :range(low, high) {
      low <= value <= high or any j in i + 1..commands.size {
        commands[j].demand is :range(better_low, better_high)
          and (better_high <= value < low or high < value <= better_low)
      }
    }
  }
}

// A priority of none is the fallback's.
pub spec fn outranks(source: Source, priority: Int?) -> Bool {
  not (priority is some(other) and other >= source.priority)
}

pub spec fn has_expired<V: Ordered + Copy + Owned>(command: Command<V>, now: Moment) -> Bool {
  command.until is some(expiry) and expiry <= now
}

pub spec fn objects_to<V: Ordered + Copy + Owned>(command: Command<V>, value: V) -> Bool {
  match command.demand {
    :value(asked) => value != asked
    :range(low, high) => value < low or value > high
  }
}

// The command is above the hold, has a say, and leaves a target at this level no room to carry on.
pub spec fn breaks_hold<V: Ordered + Copy + Owned>(
  command: Command<V>,
  hold: Hold<V>,
  winner: Source?,
  level: V,
) -> Bool {
  command.source.priority > hold.priority
    and has_say(command.source, winner)
    and not leaves_room(command.demand, hold.off, level)
}

// The demand allows a value on the side of off that `level` is on. If the level is off, that means
// that it allows off.
spec fn leaves_room<V: Ordered + Copy + Owned>(demand: Demand<V>, off: V, level: V) -> Bool {
  (low, high) = match demand {
    :value(asked) => (asked, asked)
    :range(least, most) => (least, most)
  }

  if level > off { high > off } else if level < off { low < off } else { low <= off <= high }
}

// Going from one level to the other is neither away from off nor through it.
pub spec fn is_toward_off<V: Ordered + Copy + Owned>(off: V, from: V, to: V) -> Bool {
  off <= to <= from or from <= to <= off
}

// The value is in every range above this priority, with no exception for ranges that conflict.
pub spec fn is_inside_ranges<V: Ordered + Copy + Owned>(
  commands: [Command<V>],
  priority: Int,
  value: V,
) -> Bool {
  every command in commands {
    if command.source.priority > priority and command.demand is :range(low, high) {
      low <= value <= high
    }
  }
}

// Ranges that conflict leave room for only one value. So if two values obey them, none conflict.
pub proof fn no_ranges_conflict<V: Ordered + Copy + Owned>(
  commands: [Command<V>],
  priority: Int,
  a: V,
  b: V,
) {
  require is_ranked(commands) and a != b
  require obeys_ranges(commands, priority, a) and obeys_ranges(commands, priority, b)
  claim is_inside_ranges(commands, priority, a) and is_inside_ranges(commands, priority, b)

  if commands.size > 0 { no_ranges_conflict(commands[1..], priority, a, b) }
}

// The value is where the ranges take the last decision's, if that's toward off. Otherwise it's the
// last decision's.
pub spec fn is_held_level<V: Ordered + Copy + Owned>(
  commands: [Command<V>],
  hold: Hold<V>,
  last: Choice<V>,
  winner: Source?,
  value: V,
) -> Bool {
  any limited: V {
    is_limited_level(commands, hold, last, winner, limited)
      and value == if is_toward_off(hold.off, last.value, limited) { limited } else { last.value }
  }
}

// The value is the last decision's, moved no further than a range that limits it makes it go. It's
// in each of those ranges, unless a better one of them keeps it out.
pub spec fn is_limited_level<V: Ordered + Copy + Owned>(
  commands: [Command<V>],
  hold: Hold<V>,
  last: Choice<V>,
  winner: Source?,
  value: V,
) -> Bool {
  (value == last.value or any command in commands {
    limits_held(command, hold, last, winner) and pushes(command, last.value, value)
  })
    and every i, command in commands {
      if limits_held(command, hold, last, winner) and command.demand is :range(low, high) {
        low <= value <= high or any j in i + 1..commands.size {
          limits_held(commands[j], hold, last, winner)
            and pushes(commands[j], if value < low { low } else { high }, value)
        }
      }
    }
}

// A range limits a held value if it's above the hold. So does one that leaves room to carry on, if
// it's above that value's source or the present winner.
spec fn limits_held<V: Ordered + Copy + Owned>(
  command: Command<V>,
  hold: Hold<V>,
  last: Choice<V>,
  winner: Source?,
) -> Bool {
  Command { source, demand, .. } = command
  is_above = outranks(source, last.winner?.priority) or outranks(source, winner?.priority)
  source.priority > hold.priority or (is_above and leaves_room(demand, hold.off, last.value))
}

// One of the commands asks for this value, or is a range that ends at it.
pub spec fn is_named<V: Ordered + Copy + Owned>(commands: [Command<V>], value: V) -> Bool {
  is_range_end(commands, value)
    or any command in commands { command.demand is :value(asked) and value == asked }
}

pub spec fn is_range_end<V: Ordered + Copy + Owned>(commands: [Command<V>], value: V) -> Bool {
  any command in commands { has_end(command, value) }
}

pub spec fn has_end<V: Ordered + Copy + Owned>(command: Command<V>, value: V) -> Bool {
  command.demand is :range(low, high) and (value == low or value == high)
}

// The winner and the ranges above it are the commands that have a say in the value.
pub spec fn has_say(source: Source, winner: Source?) -> Bool {
  winner == source or outranks(source, winner?.priority)
}

// No value is above the winner, and a command that has a say gets its way unless a better one
// blocks it. So there's always a true status to give.
pub spec fn has_reasons<V: Ordered + Copy + Owned>(
  commands: [Command<V>],
  winner: Source?,
  wanted: V,
) -> Bool {
  every at, command in commands { has_reason(command, commands[at + 1..], winner, wanted) }
}

pub spec fn has_reason<V: Ordered + Copy + Owned>(
  command: Command<V>,
  better: [Command<V>],
  winner: Source?,
  wanted: V,
) -> Bool {
  not has_say(command.source, winner)
    or ((winner == command.source or command.demand is :range(_, _))
      and (not objects_to(command, wanted)
        or any other in better { blocks(other, command.demand, winner) }))
}

// Each command is listed once, from the best down, with the status that's true of it. `wanted` is
// the value that the target would have with no hold.
pub spec fn explains<V: Ordered + Copy + Owned>(
  standings: [Standing<V>],
  commands: [Command<V>],
  winner: Source?,
  wanted: V,
  value: V,
) -> Bool {
  standings.size == commands.size and every i, standing in standings {
    at = commands.size - 1 - i
    standing.command == commands[at]
      and is_status(standing.status, commands[at], commands[at + 1..], winner, wanted, value)
  }
}

// `better` is the commands that rank above this one, in rising order.
pub spec fn is_status<V: Ordered + Copy + Owned>(
  status: Status,
  command: Command<V>,
  better: [Command<V>],
  winner: Source?,
  wanted: V,
  value: V,
) -> Bool {
  counts = has_say(command.source, winner)
  is_obeyed = not objects_to(command, value) and (counts or command.demand is :range(_, _))
  match status {
    :obeyed => is_obeyed
    :overridden(by) => not is_obeyed and not counts and winner == by
    :waiting => not is_obeyed and counts and not objects_to(command, wanted)
    :limited(by) => not is_obeyed
      and counts
      and objects_to(command, wanted)
      and is_to_blame(by, command.demand, better, winner, wanted)
  }
}

// Of the ranges that block a demand, this source has the best that ends at the wanted value, or the
// best of all if none does.
pub spec fn is_to_blame<V: Ordered + Copy + Owned>(
  source: Source,
  demand: Demand<V>,
  better: [Command<V>],
  winner: Source?,
  wanted: V,
) -> Bool {
  any i, blamed in better {
    blamed.source == source and blocks(blamed, demand, winner) and every j, other in better {
      if blocks(other, demand, winner) {
        if has_end(other, wanted) == has_end(blamed, wanted) {
          j <= i
        } else {
          has_end(blamed, wanted)
        }
      }
    }
  }
}

// The command is a range above the winner, and allows nothing that the demand asks for.
pub spec fn blocks<V: Ordered + Copy + Owned>(
  command: Command<V>,
  demand: Demand<V>,
  winner: Source?,
) -> Bool {
  outranks(command.source, winner?.priority)
    and command.demand is :range(low, high)
    and match demand {
      :value(asked) => not (low <= asked <= high)
      :range(asked_low, asked_high) => max(low, asked_low) > min(high, asked_high)
    }
}

// None means never.
pub spec fn is_no_later(a: Moment?, b: Moment?) -> Bool {
  if b is some(deadline) { a is some(moment) and moment <= deadline } else { true }
}
