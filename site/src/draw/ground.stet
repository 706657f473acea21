// The ground: mats of lichen on pale rock, and dark soil where they've been eaten, under the
// shadows.
import graphics { Sampler, Texture }
import shading { Rgb, Rgba, Vec2, exp, fract, noise, rgb, saturate, smoothstep, vec2 }
import ../land/pasture { Pasture, full_lichen }
import ./light { Light }
import ./shadows

const rock = rgb(0.66, 0.55, 0.46)
const soil = rgb(0.27, 0.205, 0.17)
const gold_lichen = rgb(0.58, 0.42, 0.15)
const sage_lichen = rgb(0.29, 0.42, 0.26)

// A pixel for each plot, whose red is the share of its lichen that's left.
pub fn lichen_map(pasture: Pasture) -> Texture {
  graphics.create_texture(
    pasture.plots.map(plot => u32(plot.lichen * 255 / full_lichen)),
    pasture.layout.columns,
    sampler: Sampler { repeats: false, srgb: false, mipmaps: false },
  )
}

// `shadow` and `lichen` are what those maps have for this place, and `extent` is half of the
// plain's size.
pub fn color_at(at: Vec2, shadow: Rgba, lichen: F32, extent: Vec2, light: Light) -> Rgb {
  cushion = Cushion.near(at)
  depths = shadows.tower_depths(shadow) + (cushion.height - 0.5) * 0.12
  suns = shadows.suns_at(depths.max(shadows.grazer_depths(shadow)), 0.14 + light.pixel)
  cover = cover_at(at, cushion, extent)

  // Each cushion is eaten from its rim, and grows back from its middle.
  left = smoothstep(0, 0.12, cushion.height + lichen * 1.15 - 1)
  surface =
    rock_at(at).mix((soil * (0.94 + cushion.tint * 0.12)).mix(lichen_at(at, cushion), left), cover)

  // Shade takes most of the ground's own color away, which keeps the shadows clear and not muddy.
  pale = shading.gray(surface.r * 0.45 + surface.g * 0.55)
  tinted = pale.mix(surface, 0.22 + 0.78 * suns.x * suns.y * light.daylight)
  tinted * light.color(suns) * haze(at, suns, light)
    + refuge_rim(depths) * light.daylight
    + twinkle(cushion, light) * (cover * left)
}

// Lichen grows in round cushions. `height` falls from 1.0 in the middle of the nearest one, and
// `tint` is a random number of its own.
data Cushion { height: F32, tint: F32 }

fn Cushion.near(at: Vec2) -> Cushion {
  place = at.rotate(vec2(0.7, 0.36))
  corner = (place - 0.5).map(shading.floor)
  var nearest = Cushion { height: 0, tint: 0 }
  for k in 0..4 {
    cell = corner + vec2(F32(k % 2), F32(k / 2))
    tint =
      shading.random(cell.x.to_int_clamped(-9999, 9999) * 7919 + cell.y.to_int_clamped(-9999, 9999))
    center = cell + 0.2 + vec2(fract(tint * 17), fract(tint * 131)) * 0.6
    height = 1 - (place - center).length_squared() * (1.5 + tint * 1.5)
    if height > nearest.height { nearest = Cushion { height, tint } }
  }

  nearest
}

fn rock_at(at: Vec2) -> Rgb {
  ripples = (at.y * 1.7 + at.x * 0.6 + noise(at * 0.13) * 14).sin()
  rock * (1 + ripples * 0.045)
}

fn lichen_at(at: Vec2, cushion: Cushion) -> Rgb {
  kind = smoothstep(0.25, 0.8, noise(at * 0.045 + 7) + (cushion.tint - 0.5) * 0.3)
  frills = smoothstep(0.35, 0.65, noise(at * 4.5 + cushion.tint * 30))
  gold_lichen.mix(sage_lichen, kind)
    * (0.76 + cushion.height * 0.18 + cushion.tint * 0.08 + frills * 0.16)
}

// The mats cover the plain, all of which bears food, and break up into single cushions beyond it.
fn cover_at(at: Vec2, cushion: Cushion, extent: Vec2) -> F32 {
  outside = (at.abs() - extent + 2).max(Vec2.zero()).length() - 2
  vigor = 1.05 + noise(at * 0.09) * 0.6 - smoothstep(-2, 6, outside) * 1.5
  smoothstep(0.9, 1.05, vigor + cushion.height * 0.6 + cushion.tint * 0.15)
}

// Waves of heat run over ground that's under both suns.
fn haze(at: Vec2, suns: Vec2, light: Light) -> F32 {
  waves = noise(at * vec2(0.1, 0.28) + vec2(0.12, 0.55) * light.time) - 0.5
  1 + waves * 0.12 * suns.x * suns.y * light.daylight
}

// A cool glow runs just inside the edge of each refuge, which is what the grazers are watching.
fn refuge_rim(depths: Vec2) -> Rgb {
  depth = min(depths.x, depths.y)
  rgb(0.1, 0.04, 0.26) * (saturate(depth * 6) * exp(-max(depth, 0) * 1.8))
}

// At night, some of the cushions light up in slow waves.
fn twinkle(cushion: Cushion, light: Light) -> Rgb {
  pulse = saturate((light.time * 0.8 + cushion.tint * 400).sin()).powi(4)
  spark = smoothstep(0.9, 1, cushion.height) * shading.step(0.93, cushion.tint) * pulse
  (rgb(0.1, 0.5, 0.55) * spark + rgb(0, 0.006, 0.012) * (cushion.height * cushion.tint))
    * light.night()
}
