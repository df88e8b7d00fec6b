// The answer for one target.
import ./commands { Source }

pub data Decision<V: Ordered + Copy + Owned> {
  value: V,         // The effective value, to send to the device.
  winner: Source?,  // The best source that commands a value, or none for the fallback.
}
