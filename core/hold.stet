// Minimum on and off times.
import ./commands { Choice, Command, Source, limit }
import ./rules { breaks_hold, is_excluded, is_limited_level, is_range_end, is_ranked, obeys_ranges }

// How long a target has to stay on or off once it has switched. Every value but `off` counts as on,
// and a change from one such value to another is never held.
pub data Hold<V: Ordered + Copy + Owned> {
  off: V,
  priority: Int,  // Only a source that's strictly above this can cut a minimum time short.
  min_on: Duration = 0s,
  min_off: Duration = 0s,
}

internal fn Hold.is_switch(self, from: V, to: V) -> Bool { (from == @off) != (to == @off) }

internal fn Hold.yields_to(self, source: Source) -> Bool { source.priority > @priority }

// When a target that switches to this value now may switch back, or none if it needn't wait.
internal fn Hold.end_for(self, value: V, now: Moment) -> Moment? {
  end = now + if value == @off { @min_off } else { @min_on }
  if end > now { end } else { none }
}

// Returns the value that a running hold keeps in place of the wanted one, or none if it lets the
// wanted one through. `applied` is what the last decision gave.
internal fn Hold.held_value(
  self,
  commands: [Command<V>],
  applied: Choice<V>,
  wanted: Choice<V>,
) -> V? {
  if not @is_switch(applied.value, wanted.value) { return none }
  if wanted.winner is some(winner) and @yields_to(winner) { return none }
  value = @limit_held(commands, applied, wanted)
  if @is_switch(applied.value, value) { return none }

  // This comes after the ranges are settled, since one that may not move the level away from off
  // still outranks a lower one that would move it nearer.
  if @is_further_from_off(value, applied.value) { applied.value } else { value }
}

fn Hold.is_further_from_off(self, value: V, than: V) -> Bool {
  @off < than < value or value < than < @off
}

// The last decision's value, as limited by the ranges that the hold heeds.
fn Hold.limit_held(self, commands: [Command<V>], applied: Choice<V>, wanted: Choice<V>) -> V {
  spec are_ranked = is_ranked(commands)
  claim if are_ranked { obeys_ranges(commands, @priority, result) }
  claim if are_ranked {
    is_limited_level(commands, self, applied, wanted.winner, result)
  }

  claim if are_ranked {
    result == applied.value
      or (is_excluded(commands, none, applied.value) and is_range_end(commands, result))
  }

  // Only a range above the hold takes it to off, and none takes it further if off is allowed.
  spec is_off_allowed = are_ranked and obeys_ranges(commands, @priority, @off)
  claim if are_ranked {
    @is_same_side(applied.value, result) or any command in commands {
      command.demand is :range(_, _) and breaks_hold(command, self, none, applied.value)
    }
  }

  claim if is_off_allowed { result == @off or @is_same_side(applied.value, result) }

  // The result may be held next time, and the same ranges mustn't move it again.
  spec was_settled = are_ranked and @is_settled(commands, applied, wanted, applied.value)
  claim if are_ranked { @is_settled(commands, applied, wanted, result) }
  claim if was_settled { result == applied.value }

  var value = applied.value
  for at, command in commands {
    invariant if are_ranked { @is_settled(commands[..at], applied, wanted, value) }
    invariant if was_settled {
      @comes_back(commands, at, applied, wanted, value, applied.value)
    }

    invariant if is_off_allowed {
      @is_same_side(applied.value, value) or @comes_back(commands, at, applied, wanted, value, @off)
    }

    :range(low, high) = command.demand else continue
    if @heeds(command, applied, wanted) { value = limit(value, low, high) }
  }

  value
}

// Whether a command is a range that limits the held value. A hold only protects against switching,
// so one that can't break it still does, as long as that doesn't take it to off, or through off and
// into reverse.
fn Hold.heeds(self, command: Command<V>, applied: Choice<V>, wanted: Choice<V>) -> Bool {
  :range(low, high) = command.demand else return false
  applies = command.source.is_above(applied.winner) or command.source.is_above(wanted.winner)
  @yields_to(command.source)
    or (applies and @is_same_side(applied.value, limit(applied.value, low, high)))
}

internal fn Hold.is_same_side(self, a: V, b: V) -> Bool {
  (a < @off) == (b < @off) and (a > @off) == (b > @off)
}

// Deciding again from a held value, with the same commands, holds the same value.
internal proof fn Hold.held_value_stays(
  self,
  commands: [Command<V>],
  applied: Choice<V>,
  wanted: Choice<V>,
  held: V,
) {
  require is_ranked(commands)
  require obeys_ranges(commands, wanted.winner?.priority, wanted.value)
  require @held_value(commands, applied, wanted) == held

  spec next = Choice { ..applied, value: held }
  claim @held_value(commands, next, wanted) == held

  prove every command in commands {
    @heeds(command, next, wanted) == @heeds(command, applied, wanted)
  }
}

// The value is in every range that's heeded, unless a better one keeps it out.
spec fn Hold.is_settled(
  self,
  commands: [Command<V>],
  applied: Choice<V>,
  wanted: Choice<V>,
  value: V,
) -> Bool {
  every i in 0..commands.size {
    if @heeds(commands[i], applied, wanted) and commands[i].demand is :range(low, high) {
      @comes_back(commands, i + 1, applied, wanted, limit(value, low, high), value)
    }
  }
}

// The value is at `level`, or a range from `at` on will take it at least that far.
spec fn Hold.comes_back(
  self,
  commands: [Command<V>],
  at: Int,
  applied: Choice<V>,
  wanted: Choice<V>,
  value: V,
  level: V,
) -> Bool {
  value == level or any j in 0..commands.size {
    j >= at
      and @heeds(commands[j], applied, wanted)
      and commands[j].demand is :range(low, high)
      and (high <= level < value or value < level <= low)
  }
}
