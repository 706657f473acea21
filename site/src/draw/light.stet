// The light that everything in the picture shares.
import shading { Rgb, Vec2, Vec3, rgb, saturate }
import ../land/sky { Sky, Sun }
import ../rules/ticks
import ../viewer/turn { Turn }

// These are chosen by eye, since light that's simply added makes a muddy red and a muddy blue.
const both_suns = rgb(1.2, 1.04, 0.86)
const red_alone = rgb(1.12, 0.19, 0.25)
const blue_alone = rgb(0.13, 0.37, 1.4)
const neither_sun = rgb(0.1, 0.055, 0.3)
const starlight = rgb(0.022, 0.03, 0.1)
const sunset = rgb(1.45, 0.5, 1.05)

// The picture looks down from a little to one side, so each pace of height is drawn this far up.
pub const lean: F32 = 0.32

// `pixel` is the width of a pixel in paces, and `to_red` and `to_blue` point at the suns.
pub data Light { time: F32, daylight: F32, pixel: F32, to_red: Vec3, to_blue: Vec3 }

pub fn Light.of(sky: Sky, pixel: F32, turn: Turn) -> Light {
  Light {
    // An F32 loses its fractions as it grows, so the time starts again every hour.
    time: ticks.seconds(sky.tick % (3600 * ticks.per_second)),
    daylight: sky.daylight(),
    pixel,
    to_red: toward(turn.sun(sky.sun(:red))),
    to_blue: toward(turn.sun(sky.sun(:blue))),
  }
}

fn toward(sun: Sun) -> Vec3 { Vec3.of(sun.away() * -sun.height.cos(), sun.height.sin()) }

pub fn Light.night(self) -> F32 { 1 - @daylight }

// The light on something that gets this share of each sun. x is the red one's and y the blue one's.
pub fn Light.color(self, suns: Vec2) -> Rgb {
  day = neither_sun.mix(red_alone, suns.x).mix(blue_alone.mix(both_suns, suns.x), suns.y)
  starlight.mix(day * sunset.mix(shading.white, @daylight), @daylight)
}

// The share of each sun that a surface gets, when it faces this way.
pub fn Light.suns_facing(self, normal: Vec3) -> Vec2 {
  shading.vec2(normal.dot(@to_red), normal.dot(@to_blue)).map(x => saturate(x * 1.5 + 0.3))
}

// How much of a pixel is covered, when it's this many paces inside a shape.
pub fn Light.coverage(self, depth: F32) -> F32 { saturate(depth / @pixel + 0.5) }
