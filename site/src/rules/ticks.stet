// The rules count time in ticks, so that they can be stated in whole numbers.

pub const per_second = 60

// No grazer thinks further ahead than this.
pub const horizon = 30 * per_second

// A stretch of the future, as a grazer imagines it.
pub type Ticks = Int where 0 <= it <= horizon

pub fn seconds(ticks: Int) -> F32 { F32(ticks) / per_second }

// A time that's beyond the horizon counts as the horizon.
pub fn of(time: F32) -> Ticks { (time * per_second).ceil().to_int_clamped(0, horizon) }
