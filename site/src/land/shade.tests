import math { pi }
import shading { vec2 }

// The red sun is on the left and the blue one is at the top. At this height, a shadow is twice as
// long as its tower is tall.
pub fn crossed_suns() -> Sky {
  var noon = Sky(sky.daylight_ticks / 2)
  noon.place(:red, Sun { bearing: pi, height: 0.4636 })
  noon.place(:blue, Sun { bearing: -pi / 2, height: 0.4636 })
  noon
}

pub fn tower_at(id: Int, x: F32, y: F32) -> Tower {
  Tower { id, at: vec2(x, y), height: 16, goal: 16 }
}

// A shadow that runs to the right along the middle of the plain, and covers it between two places.
pub fn stripe(left: F32, right: F32) -> Shadow {
  Shadow { from: vec2(left + 2, 0), along: vec2(1, 0), length: right - left - 4, radius: 2 }
}

test "a shadow points away from its sun, and is as wide as its tower" {
  shade = Shade.of(crossed_suns(), [tower_at(0, 0, 0)])
  expect shade.hides(:red, vec2(20, 4.2)) and not shade.hides(:red, vec2(20, 4.4))
  expect shade.hides(:red, vec2(36, 0)) and not shade.hides(:red, vec2(37, 0))
  expect shade.hides(:blue, vec2(0, 20)) and not shade.hides(:blue, vec2(0, -20))
}

test "both suns are hidden only where two shadows cross" {
  shade = Shade.of(crossed_suns(), [tower_at(0, -20, 0), tower_at(1, 0, -20)])
  expect [vec2(0, 0), vec2(-8, 0), vec2(0, -8), vec2(8, 8)].map(at => shade.suns_on(at))
    == [0, 1, 1, 2]
}

// Follows a ray from the ground toward a sun, and returns by how much it misses a tower before it
// has climbed above it. It's negative if it hits.
fn ray_misses_by(from: Vec2, sun: Sun, tower: Tower) -> F32 {
  top = vec2(sun.bearing.cos(), sun.bearing.sin()) * (tower.height / sun.height.tan())
  gaps = List.filled_by(1001, k => (from + top * (F32(k) / 1000) - tower.at).length())
  (gaps.min() else panic("it has steps")) - tower.radius()
}

test "a tower hides a sun from just the places whose rays to that sun it stops" (
  star: Star,
  turn: u8,
  lift: u8,
) {
  var noon = crossed_suns()
  noon.place(star, Sun { bearing: F32(turn) / 40, height: 0.25 + F32(lift) / 320 })
  tower = tower_at(0, 3, -2)
  shade = Shade.of(noon, [tower])
  for k in 0..24 * 24 {
    place = vec2(F32(k % 24 - 12), F32(k / 24 - 12)) * 5
    miss = ray_misses_by(place, noon.sun(star), tower)
    if miss.abs() > 0.01 { expect shade.hides(star, place) == (miss < 0) }
  }
}
