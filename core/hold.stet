// Minimum on and off times.
import ./commands { Choice, Command, Source, limit }
import ./rules { is_ranked, obeys_ranges, objects_to }

// How long a target has to stay on or off once it has switched. Every value but `off` counts as on,
// and a change from one such value to another is never held.
pub data Hold<V: Ordered + Copy + Owned> {
  off: V,
  priority: Int,  // Only a source that's strictly above this can cut a minimum time short.
  min_on: Duration = 0s,
  min_off: Duration = 0s,
}

internal fn Hold.is_switch(self, from: V, to: V) -> Bool { (from == @off) != (to == @off) }

internal fn Hold.yields_to(self, source: Source) -> Bool { source.priority > @priority }

// When a target that switches to this value now may switch back, or none if it needn't wait.
internal fn Hold.end_for(self, value: V, now: Moment) -> Moment? {
  end = now + if value == @off { @min_off } else { @min_on }
  if end > now { end } else { none }
}

// Returns the value that a running hold keeps in place of the wanted one, or none if it lets the
// wanted one through. `accepted` is the last choice that it let through.
internal fn Hold.held_value(
  self,
  commands: [Command<V>],
  accepted: Choice<V>,
  wanted: Choice<V>,
) -> V? {
  proved require is_ranked(commands)

  if not @is_switch(accepted.value, wanted.value) { return none }
  if wanted.winner is some(winner) and @yields_to(winner) { return none }

  // A hold only protects against switching, so a range that can't break it still limits the held
  // value, as long as that doesn't take it to off, or through off and into reverse.
  var value = accepted.value
  for at, command in commands {
    invariant obeys_ranges(commands[..at], @priority, value)
    invariant @is_same_side(accepted.value, value) or any other in commands[..at] {
      other.source.priority > @priority and objects_to(other, accepted.value)
    }

    :range(low, high) = command.demand else continue
    limited = limit(value, low, high)
    applies = command.source.is_above(accepted.winner) or command.source.is_above(wanted.winner)
    if @yields_to(command.source) or (applies and @is_same_side(value, limited)) { value = limited }
  }

  if @is_switch(accepted.value, value) { none } else { value }
}

internal fn Hold.is_same_side(self, a: V, b: V) -> Bool {
  (a < @off) == (b < @off) and (a > @off) == (b > @off)
}
