// The answer for one target.
import ./commands { Source }

pub data Decision<V: Ordered + Copy + Owned> {
  value: V,         // The effective value, to send to the device.
  winner: Source?,  // The best source that commands a value, or none for the fallback.
  // If a minimum time is keeping the target from switching, when that time is up.
  held_until: Moment?,
  // When to decide again. If it's none, only a write or a release can change the answer.
  next_change: Moment?,
}

// The earlier of two moments, where none means never.
pub fn earlier(a: Moment?, b: Moment?) -> Moment? {
  if a is some(first) and b is some(second) { min(first, second) } else { a else b }
}
