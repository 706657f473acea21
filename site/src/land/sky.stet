// The two suns. They wheel around the horizon together once a day, and swing about each other as
// they go, so the angle between their shadows keeps opening and closing.
import math { pi, tau }
import shading { Vec2, direction, smoothstep }
import ../rules/ticks

pub const daylight_ticks = 125 * ticks.per_second
pub const night_ticks = 30 * ticks.per_second
pub const day_ticks = daylight_ticks + night_ticks
const swing_ticks = 58 * ticks.per_second

// The viewer can set the height that a sun climbs to between these angles.
pub const lowest_peak: F32 = 0.2
pub const highest_peak: F32 = 1.15

// `side` says which way a sun swings, so that the two are always on opposite sides of their orbit.
pub table Star | side: F32 {
  red          | -1.0
  blue         | 1.0
}

// Where a sun is now, in radians. `bearing` turns clockwise from the right of the picture, and
// `height` is measured up from the horizon.
pub data Sun { bearing: F32, height: F32 }

// The way that its shadows point.
pub fn Sun.away(self) -> Vec2 { direction(@bearing) * -1 }

// How far the shadow of something this tall reaches. A sun on the horizon would have no limit.
pub fn Sun.reach(self, tallness: F32) -> F32 { tallness / max(@height, 0.11).tan() }

// The part of a sun's path that the viewer can change.
data Course { turn: F32, peak: F32 }

pub type Sky { pub readonly tick: Size, courses: [Course; 2] }

pub fn Sky.new(tick: Size) -> Sky {
  Sky { tick, courses: [Course { turn: 3.22, peak: 0.37 }, Course { turn: 4.22, peak: 0.39 }] }
}

pub fn Sky.step(edit self) { @tick += 1 }

// Days are counted from 1, and each begins at dawn.
pub fn Sky.day(self) -> Int { @tick / day_ticks + 1 }

pub fn Sky.since_dawn(self) -> Int { @tick % day_ticks }

pub fn Sky.is_night(self) -> Bool { @since_dawn() >= daylight_ticks }

// How bright the suns are, from 0.0 at night to 1.0 for most of the day.
pub fn Sky.daylight(self) -> F32 {
  from_night = min(@since_dawn(), daylight_ticks - @since_dawn())
  smoothstep(0, 7, ticks.seconds(from_night))
}

pub fn Sky.sun(self, star: Star) -> Sun {
  course = @courses[Int(star)]
  Sun { bearing: course.turn + @wheeling(star), height: course.peak * @climb(star) }
}

// Moves a sun as near to this place as it can go, and it carries on from there. No sun can be
// pushed below the horizon, or lifted above it at night.
pub fn Sky.place(edit self, star: Star, wanted: Sun) {
  (wheeling, climb) = (@wheeling(star), @climb(star))
  edit course = @courses[Int(star)]
  course.turn = wanted.bearing - wheeling
  if climb > 0 {
    course.peak = (wanted.height / climb).clamp(lowest_peak, highest_peak)
  }
}

fn Sky.wheeling(self, star: Star) -> F32 {
  @angle_in(day_ticks) + star.side * 0.14 * @angle_in(swing_ticks).sin()
}

// The share of its peak that a sun has reached. It rises quickly, and then bobs as it swings.
fn Sky.climb(self, star: Star) -> F32 {
  if @is_night() { return 0 }
  arc = max((F32(@since_dawn()) / daylight_ticks * pi).sin(), 0).pow(0.35)
  arc * (1 + star.side * 0.16 * @angle_in(swing_ticks).cos())
}

fn Sky.angle_in(self, period: Int) -> F32 { F32(@tick % period) / F32(period) * tau }
