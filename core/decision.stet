// The answer for one target, and the reasons for it.
import ./commands { Choice, Command, Demand, Source }
import ./rules { blocks, explains, has_end, has_reasons, is_ranked, is_to_blame, is_valid }

pub data Decision<V: Ordered + Copy + Owned> {
  value: V,         // The effective value, to send to the device.
  winner: Source?,  // The best source that commands a value, or none for the fallback.
  // If a minimum time is keeping the target from switching, when that time is up.
  held_until: Moment?,
  // When to decide again, or none if time alone won't change the answer. A write, a release or an
  // extension can change it sooner.
  next_change: Moment?,
  standings: List<Standing<V>>,  // Every command that stands, from the best down.
}

pub data Standing<V: Ordered + Copy + Owned> { command: Command<V>, status: Status }

pub type Status =
  | obeyed              // It's the winner and has its value, or it's a range that the value is in.
  | overridden(Source)  // It lost to this source's value.
  | limited(Source)     // This source's range rules out what it asks for.
  | waiting             // Only a minimum time is in its way.

// Says how each command fares, from the best down. The commands are in rising order of rank, and
// `value` is the effective value, which is the wanted one unless a hold keeps another.
pub fn explain<V: Ordered + Copy + Owned>(
  commands: [Command<V>],
  wanted: Choice<V>,
  value: V,
) -> List<Standing<V>> {
  claim if is_ranked(commands) and has_reasons(commands, wanted.winner, wanted.value) {
    explains(result, commands, wanted.winner, wanted.value, value)
  }

  var standings = List<Standing<V>>()
  for at, command in reverse commands {
    status = status_of(command, commands[at + 1..], wanted, value)
    standings.push(Standing { command, status })
  }

  standings
}

fn status_of<V: Ordered + Copy + Owned>(
  command: Command<V>,
  better: [Command<V>],
  wanted: Choice<V>,
  value: V,
) -> Status {
  Command { source, demand, .. } = command
  if demand.is_met_by(value) and (demand is :range(_, _) or wanted.winner == source) {
    :obeyed
  } else if wanted.winner is some(winner) and winner != source and not source.is_above(winner) {
    :overridden(winner)
  } else if demand.is_met_by(wanted.value) {
    :waiting
  } else {
    :limited(limiter_of(demand, better, wanted))
  }
}

// Of several ranges that rule a demand out, the one whose end became the value explains it best.
fn limiter_of<V: Ordered + Copy + Owned>(
  demand: Demand<V>,
  better: [Command<V>],
  wanted: Choice<V>,
) -> Source {
  spec are_valid = is_valid(demand) and every other in better { is_valid(other.demand) }
  claim if are_valid {
    is_to_blame(result, demand, better, wanted.winner, wanted.value)
  }

  var limiter: Source? = none
  for at, other in reverse better {
    invariant every j in at..better.size {
      if are_valid and blocks(better[j], demand, wanted.winner) {
        limiter is not none and not has_end(better[j], wanted.value)
      }
    }

    // The limiter is the best of the ranges so far that block the demand.
    invariant if are_valid and limiter is some(source) {
      any i in at..better.size {
        better[i].source == source
          and blocks(better[i], demand, wanted.winner)
          and every j in i + 1..better.size { not blocks(better[j], demand, wanted.winner) }
      }
    }

    if other.source.is_above(wanted.winner) and other.demand.rules_out(demand) {
      if other.demand.ends_at(wanted.value) { return other.source }
      if limiter is none { limiter = other.source }
    }
  }

  limiter
    else panic("only a better range can stand in the way of the winner, or of a range above it")
}

// The earlier of two moments, where none means never.
pub fn earlier(a: Moment?, b: Moment?) -> Moment? {
  if a is some(first) and b is some(second) { min(first, second) } else { a else b }
}

// The value on one line, and then a line for each command.
pub Decision<V: Ordered + Copy + Owned + Shown> is Shown {
  fn text(self) -> Text {
    var text = "{@value}"
    if @held_until is some(end) { text.add(", held until {end}") }
    for standing in @standings { text.add("\n  {standing}") }
    text
  }
}

pub Standing<V: Ordered + Copy + Owned + Shown> is Shown {
  fn text(self) -> Text {
    Command { source, demand, until } = @command
    request = match demand {
      :value(value) => "asks for {value}"
      :range(low, high) => "allows {low} to {high}"
    }

    expiry = if until is some(end) { " until {end}" } else { "" }
    "{label_of(source)} {request}{expiry}: {@status}"
  }
}

pub Status is Shown {
  fn text(self) -> Text {
    match self {
      :obeyed => "obeyed"
      :overridden(source) => "overridden by {label_of(source)}"
      :limited(source) => "limited by {label_of(source)}"
      :waiting => "waiting for the minimum time"
    }
  }
}

// A name alone could be any of several sources.
fn label_of(source: Source) -> Text { "{source.name} ({source.priority})" }
