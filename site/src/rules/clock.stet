// The town's time, which is counted in ticks from the first midnight. As on a model railway, the
// clock runs faster than the cars do, so that a day takes minutes and a car can still be followed.

// The page runs this many ticks in a real second.
pub const ticks_per_second = 30
pub const ticks_per_minute = 20
pub const ticks_per_hour = 60 * ticks_per_minute
pub const ticks_per_day = 24 * ticks_per_hour

pub type Tick = Int where it >= 0

// Returns the time of day, from 0.0 up to 24.0.
pub fn hour(now: Tick) -> F64 { F64(now % ticks_per_day) / F64(ticks_per_hour) }
