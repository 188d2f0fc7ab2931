// Time in the animation, which is counted in ticks. Everything has a pose at each tick, and the
// picture blends in a straight line from one to the next.

pub const ticks_per_second = 10

// A rest is given in tenths of a second, so each tenth has to be a whole number of ticks.
const ticks_per_tenth = ticks_per_second / 10
expect 10 * ticks_per_tenth == ticks_per_second

// How long each word stands still, which is 1 to 60 seconds.
pub type RestTicks = Int where ticks_per_second <= it <= 60 * ticks_per_second

pub const default_rest_ticks = 56 * ticks_per_tenth

// Reads seconds with at most one decimal place.
pub fn read_rest(text: Str) -> RestTicks? {
  (whole, after) = text.cut('.')
  decimal = after else "0"
  if decimal.size != 1 { return none }
  (seconds, tenths) = (try whole.parse_digits(10), try decimal.parse_digits(10))
  RestTicks.of(i128(seconds) * ticks_per_second + tenths * ticks_per_tenth)
}

// Goes from 0 to 1 during a span of ticks, starting and stopping gently.
pub fn ease(tick: Int, start: Int, duration: Int) -> F64 {
  t = (F64(tick - start) / F64(duration)).clamp(0.0, 1.0)
  t * t * (3.0 - 2.0 * t)
}
