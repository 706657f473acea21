// Which part of the plain the window shows. A place in the window is a `uv`, which runs from (0, 0)
// at its top left to (1, 1).
import shading { Camera2d, Vec2, vec2 }
import ./turn { Turn, quarter, unturned }

const closest: F32 = 5

// This many paces of bare rock show around the plain.
const margin: F32 = 3

// At a `zoom` of 1.0, the whole plain just fits. `aspect` is the window's width over its height.
pub type Lens {
  extent: Vec2,
  pub aspect: F32 = 1.6,
  pub readonly zoom: F32 = 1,
  center: Vec2 = Vec2.zero(),
}

pub fn Lens.new(extent: Vec2) -> Lens { Lens { extent: extent + margin } }

// The plain's long side always lies along the window's, even after a phone has been turned.
pub fn Lens.turn(self) -> Turn {
  if (@aspect < 1) == (@extent.x < @extent.y) { unturned } else { quarter }
}

// The camera looks at the plain as it's turned.
pub fn Lens.camera(self) -> Camera2d {
  extent = @turn().place(@extent).abs()
  size = vec2(@aspect, 1) * (2 * max(extent.y, extent.x / @aspect) / @zoom)
  Camera2d { top_left: @turn().place(@center) - size / 2, size }
}

pub fn Lens.place_at(self, uv: Vec2) -> Vec2 {
  @turn().undone().place(@camera().top_left + uv * @camera().size)
}

// Zooms about a place in the window, and then slides the picture by a share of the window.
pub fn Lens.move(edit self, about: Vec2, scale: F32, slide: Vec2) {
  held = @place_at(about - slide)
  @zoom = (@zoom * scale).clamp(1, closest)
  @look_at(@center + held - @place_at(about))
}

// Moves a small part of the way toward a place and a zoom, for whichever of them is given.
pub fn Lens.glide(edit self, toward: Vec2?, zoom: F32?) {
  @zoom = shading.mix(@zoom, zoom else @zoom, 0.05)
  @look_at(@center.mix(toward else @center, 0.035))
}

// The view stays on the plain, and is centered on it whenever all of it fits.
fn Lens.look_at(edit self, center: Vec2) {
  slack = (@extent - @turn().undone().place(@camera().size).abs() / 2).max(Vec2.zero())
  @center = center.min(slack).max(slack * -1)
}
