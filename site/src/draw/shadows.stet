// A map of the shadows in view, which the ground and the grazers are lit from. Each channel holds
// how deep a place is in one kind of shadow, so its edges stay sharp though the map is small.
import gpu
import graphics { Frame, Texture }
import shading { Camera2d, Quad, Rgba, Vec2, rgba, saturate, smoothstep }
import ../land/shade { Shadow }
import ../viewer/turn { Turn }
import ../world { World }

// Depths are kept from this far outside a shadow.
const margin: F32 = 3

data Stripe { shadow: Shadow, channel: Rgba }

// The grazers' shadows have channels of their own, so that no grazer is drawn in its own shadow.
fn stripes_of(world: World) -> List<Stripe> {
  shade = world.shade()
  var stripes = shade.red.map(shadow => Stripe { shadow, channel: rgba(1, 0, 0, 0) })
    + shade.blue.map(shadow => Stripe { shadow, channel: rgba(0, 1, 0, 0) })
  if world.sky.is_night() { return stripes }
  for grazer in world.herds.neighbors(world.sky) {
    stripes.push(Stripe { shadow: grazer.shadow(:red), channel: rgba(0, 0, 1, 0) })
    stripes.push(Stripe { shadow: grazer.shadow(:blue), channel: rgba(0, 0, 0, 1) })
  }

  stripes
}

pub fn draw_map(edit frame: Frame, camera: Camera2d, world: World, turn: Turn) -> Texture {
  var stripes = stripes_of(world)
  for edit stripe in stripes {
    stripe.shadow.from = turn.place(stripe.shadow.from)
    stripe.shadow.along = turn.place(stripe.shadow.along)
  }

  (width, height) = (frame.width.ceil_div(2), frame.height.ceil_div(2))
  frame.render_to_texture(width, height, shading.transparent, (edit pass) => {
    pass.camera = camera
    pass.draw_quads(
      gpu.Buffer.of(stripes),
      :max,
      stripe => Quad.stroke(stripe.shadow.from, stripe.shadow.tip(), stripe.shadow.radius + margin),
      (pixel, stripe) => stripe.channel * max(stripe.shadow.depth(pixel.position_2d()) + margin, 0),
    )
  })
}

// How deep one of the map's pixels is in the towers' shadows from each sun.
pub fn tower_depths(texel: Rgba) -> Vec2 { texel.rg() - margin }

pub fn grazer_depths(texel: Rgba) -> Vec2 { texel.ba() - margin }

// The share of each sun that reaches a place at these depths.
pub fn suns_at(depths: Vec2, blur: F32) -> Vec2 {
  depths.map(depth => smoothstep(blur, -blur, depth))
}
