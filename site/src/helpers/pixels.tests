// Which pixel of the canvas has a place on the plain, and what that pixel shows.
import math { pi }
import shading { Rgb, Vec2, direction, vec2 }
import test_tabs { BrowserTab, TestColor, css }
import ../draw/flowers { Flower }
import ../draw/stones
import ../grazers/grazer { Grazer }
import ../land/pasture { Plot }
import ../world { World }

pub const canvas = css("canvas")

// `middle` is the pixel that has the middle of the plain. Places are in paces, as the picture has
// them, so a test of a turned plain turns them itself.
pub data Framing { middle: Vec2, pixels_per_pace: F32 }

// A canvas of this size just fits the plain and three paces of rock all round. That's worked out
// here, without the lens, so that a slip in the lens shows.
pub fn fitted_to(size: Vec2) -> Framing {
  (long, short) = (max(size.x, size.y), min(size.x, size.y))
  Framing { middle: size / 2, pixels_per_pace: min(long / 142, short / 90) }
}

pub fn framing_of(tab: BrowserTab) -> Framing {
  box = tab.bounding_box(canvas)
  fitted_to(vec2(F32(box.width), F32(box.height)))
}

// The usual canvas is small, since a test's GPU is slow. It has five pixels to a pace.
pub const usual_canvas = vec2(720, 450)
pub const usual = fitted_to(usual_canvas)

pub fn pixel_of(place: Vec2, framing: Framing = usual) -> (F64, F64) {
  pixel = framing.middle + place * framing.pixels_per_pace
  (F64(pixel.x), F64(pixel.y))
}

// Whether a place is so near to the middle of a pixel that a fine line or a dot there fills it.
pub fn is_mid_pixel(place: Vec2, framing: Framing = usual) -> Bool {
  (x, y) = pixel_of(place, framing)
  (vec2(F32(x), F32(y)).map(shading.fract) - 0.5).length() < 0.2
}

pub fn color_of(tab: BrowserTab, place: Vec2, framing: Framing = usual) -> TestColor {
  (x, y) = pixel_of(place, framing)
  tab.color_at(canvas, x, y)
}

// A place for each square pace of the wide plain, apart from its rim.
pub fn all_over_the_plain() -> List<Vec2> {
  List.filled_by(130 * 80, k => vec2(F32(k % 130 - 65), F32(k / 130 - 40)))
}

pub type Look = sunlit | red | blue | violet | other

pub fn look_of(color: TestColor) -> Look {
  TestColor { r, g, b, .. } = color
  if r > 140 and g > 150 and b > 90 { return :sunlit }
  if r > 150 and r > g + 60 and r > b + 50 { return :red }
  if b > 160 and b > r + 70 { return :blue }
  if 40 < r < 110 and g < r and b > r + 25 { return :violet }
  :other
}

// The look that the rules call for, where nothing but whole lichen is drawn.
pub fn look_due(world: World, place: Vec2) -> Look? {
  if plots_around(world, place).all(plot => plot == Plot {}) {
    light_due(world, place)
  } else {
    none
  }
}

pub fn plots_around(world: World, place: Vec2) -> List<Plot> {
  world.pasture.layout.plots_within(place, 2.5).map(plot => world.pasture.plots[plot])
}

// The light that the rules call for, or none if the place is near an edge, a tower or a grazer.
pub fn light_due(world: World, place: Vec2) -> Look? {
  shade = world.shade()
  if (shade.red + shade.blue).any(shadow => shadow.depth(place).abs() < 1) { return none }
  if world.plain.towers.any(tower => (tower.at - vec2(0, 3) - place).length() < 10) { return none }
  if world.herds.grazers.any(grazer => (grazer.gait.at - place).length() < 6) { return none }
  match (shade.hides(:red, place), shade.hides(:blue, place)) {
    (false, false) => :sunlit
    (true, false) => :blue
    (false, true) => :red
    (true, true) => :violet
  }
}

// Whether a grazer is in the clear, so that nothing is drawn over it.
pub fn is_in_plain_view(world: World, grazer: Grazer) -> Bool {
  at = grazer.gait.at
  world.plain.towers.all(tower => stones.depth_in_picture(tower, at) < -1.5)
    and world.herds.grazers.all(other => {
      other.id == grazer.id or (other.gait.at - at - vec2(0, 1)).length() > 1.9
    })
}

pub fn is_like(color: TestColor, coat: Rgb) -> Bool {
  (color.r > color.b) == (coat.r > coat.b) and (color.r > color.g) == (coat.r > coat.g)
}

pub fn brightest(color: TestColor) -> Int { max(color.r, max(color.g, color.b)) }

pub fn dimmest(color: TestColor) -> Int { min(color.r, min(color.g, color.b)) }

pub fn is_stone(color: TestColor) -> Bool {
  color.r > 150 and color.b > color.r - 30 and color.g > color.r - 30
}

pub fn is_petal(color: TestColor) -> Bool { color.r > 200 and color.g < 160 and color.b < 70 }

// A place this many paces along the middle of one of a flower's five petals.
pub fn along_petal(flower: Flower, petal: Int, paces: F32) -> Vec2 {
  flower.at + direction((F32(petal) * pi - flower.twist) / 2.5) * paces
}

pub fn shows_petal(tab: BrowserTab, places: [Vec2], framing: Framing = usual) -> Bool {
  places.any(place => is_petal(color_of(tab, place, framing)))
}
