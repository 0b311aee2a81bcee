// Some headphones are later than the browser knows. The sound check measures that, from taps along
// with a steady knock.

pub const knock_ms = 800
pub const taps_needed = 8

// Taps agree if they're no further apart than this, leaving out the earliest and the latest.
const widest_spread_ms = 90

// A lag is far more often late than early.
const earliest = -200

pub type Lag = Int where earliest <= it < earliest + knock_ms

// How far a tap is from its knock. Knocks fall on the multiples of `knock_ms`.
pub fn lag_of(tap: Int) -> Lag { (tap - earliest).floor_mod(knock_ms) + earliest }

// The median of the latest taps, once there are enough and they agree.
pub fn settled_lag(lags: [Lag]) -> Lag? {
  if lags.size < taps_needed { return none }
  latest = lags[lags.size - taps_needed..].sorted()
  if latest[taps_needed - 2] - latest[1] > widest_spread_ms { return none }
  (latest[taps_needed / 2 - 1] + latest[taps_needed / 2]) / 2
}
