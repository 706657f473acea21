// A map of the figures that are cropped into the lichen. Its alpha says how much of a line is at
// each place, and its color is that of the herds that have been there.
import gpu
import graphics { Frame, Sampler, Texture }
import shading { Camera2d, Quad, Rgb, Rgba, Vec2, log2, saturate }
import ../land/figures { Stroke }
import ../rules/headcount { herd_count }
import ../viewer/turn { Turn }
import ../world { World }
import ./creatures { coats }
import ./light { Light }
import ./marks { distance_to_line }

const widest: F32 = 0.21

pub fn draw_map(
  edit frame: Frame,
  camera: Camera2d,
  world: World,
  turn: Turn,
  light: Light,
) -> Texture {
  now = u32.wrap(world.sky.tick)
  frame.render_to_texture(
    frame.width,
    frame.height,
    shading.transparent,
    sampler: Sampler { repeats: false },
    (edit pass) => {
      pass.camera = camera
      pass.draw_quads(
        gpu.Buffer.of(world.figures.strokes),
        :max,
        stroke => Quad.stroke(
          turn.place(stroke.from),
          turn.place(stroke.to),
          widest + 0.1 + light.pixel,
        ),
        (pixel, stroke) => mark(
          stroke,
          turn.undone().place(pixel.position_2d()),
          stroke.freshness(now),
          light,
        ),
      )
    },
  )
}

// By day a line is painted over the ground in its herd's color, which no shadow changes.
pub fn paint(ground: Rgb, figure: Rgba, light: Light) -> Rgb {
  hue = figure.rgb() / max(max(figure.r, figure.g), max(figure.b, 0.001))
  ground.mix(hue * 0.8, figure.a * light.daylight)
}

// The light that the lines give off at night. The map's smaller copies are blurred, which makes a
// halo.
pub fn glow_at(map: Texture, uv: Vec2, light: Light) -> Rgb {
  blur = max(log2(0.8 / light.pixel), 0)
  halo = map.sample(uv, blur) * 0.45 + map.sample(uv, blur + 1.5) * 0.4
  (map.sample(uv) + halo).rgb() * light.night()
}

// As a line ages, it gets both thinner and fainter. By day it's finer and fades sooner, so that the
// ground shows through.
fn mark(stroke: Stroke, at: Vec2, freshness: F32, light: Light) -> Rgba {
  nibbles = (shading.noise(at * 3.5) - 0.5) * 0.13 * freshness * light.night()
  distance = distance_to_line(at, stroke.from, stroke.to) + nibbles
  width = widest * (0.2 + 0.8 * freshness.powi(2)) * (1 - light.daylight * 0.55)
  strength =
    shading.mix(saturate(freshness * 1.3), saturate(freshness.powi(2) * 1.25), light.daylight)
  bareness = light.coverage(width - distance) * strength
  coat = coats[stroke.herd % herd_count]
  (coat * coat * (0.22 + freshness.powi(8) * 0.48)).opaque() * bareness
}
