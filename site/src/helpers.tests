// For the page's tests: opening it, acting on it, and telling what a pixel shows.
import shading { Rgb, Vec2, vec2 }
import test_tabs { BoundingBox, BrowserTab, TestColor, css, open_blank_tab, wait }
import ./draw/stones
import ./grazers/grazer { Grazer }
import ./helpers/time { run_for }
import ./land/pasture { Plot }
import ./land/sky { Star }
import ./rules/body { heat_limit }
import ./viewer/viewer { Viewer, uv_of }
import ./world { World }

// The canvas is small, since a test's GPU is slow. The status is on its left.
pub const canvas_width = 720
pub const canvas_height = 450
const status_width = 184
pub const pixels_per_pace: F32 = 5

pub fn open_world() -> BrowserTab {
  tab = open_blank_tab()
  tab.add_gpu()
  tab.resize(status_width + canvas_width, canvas_height)
  tab.visit("/")
  wait(50ms)
  tab
}

pub fn open_phone(width: Int = 360, height: Int = 720) -> BrowserTab {
  tab = open_blank_tab()
  tab.add_gpu()
  tab.add_touch_screen()
  tab.resize(width, height)
  tab.visit("/")
  wait(50ms)
  tab
}

pub fn open_paused() -> BrowserTab {
  tab = open_world()
  tab.click("Pause")
  tab.set_gpu_drawing(false)
  tab
}

// Lets time pass, and draws only the last frame.
pub fn skip_time(tab: BrowserTab, seconds: Int) {
  tab.set_gpu_drawing(false)
  tab.set_frame_rate(4)
  wait(1s * seconds - 250ms)
  tab.set_gpu_drawing(true)
  wait(250ms)
}

// Lets time pass both on the page and in a world that the test can look into.
pub fn skip(tab: BrowserTab, edit world: World, seconds: Int) {
  skip_time(tab, seconds)
  run_for(edit world, seconds)
}

pub fn pixel_of(place: Vec2) -> (F64, F64) {
  pixel = place * pixels_per_pace + vec2(canvas_width, canvas_height) / 2
  (F64(pixel.x), F64(pixel.y))
}

pub fn color_of(tab: BrowserTab, place: Vec2) -> TestColor {
  (x, y) = pixel_of(place)
  tab.color_at(css("canvas"), x, y)
}

pub type Look = sunlit | red | blue | violet | other

pub fn look_of(color: TestColor) -> Look {
  TestColor { r, g, b, .. } = color
  if r > 140 and g > 150 and b > 90 { return :sunlit }
  if r > 150 and r > g + 60 and r > b + 50 { return :red }
  if b > 160 and b > r + 70 { return :blue }
  if 40 < r < 110 and g < r and b > r + 25 { return :violet }
  :other
}

// The look that the rules call for, where nothing but whole lichen is drawn.
pub fn look_due(world: World, place: Vec2) -> Look? {
  if plots_around(world, place).all(plot => plot == Plot {}) {
    light_due(world, place)
  } else {
    none
  }
}

pub fn plots_around(world: World, place: Vec2) -> List<Plot> {
  world.pasture.layout.plots_within(place, 2.5).map(plot => world.pasture.plots[plot])
}

// The light that the rules call for, or none if the place is near an edge, a tower or a grazer.
pub fn light_due(world: World, place: Vec2) -> Look? {
  shade = world.shade()
  if (shade.red + shade.blue).any(shadow => shadow.depth(place).abs() < 1) { return none }
  if world.plain.towers.any(tower => (tower.at - vec2(0, 3) - place).length() < 10) { return none }
  if world.herds.grazers.any(grazer => (grazer.gait.at - place).length() < 6) { return none }
  match (shade.hides(:red, place), shade.hides(:blue, place)) {
    (false, false) => :sunlit
    (true, false) => :blue
    (false, true) => :red
    (true, true) => :violet
  }
}

// Whether a grazer is in the clear, so that nothing is drawn over it.
pub fn is_in_plain_view(world: World, grazer: Grazer) -> Bool {
  at = grazer.gait.at
  world.plain.towers.all(tower => stones.depth_in_picture(tower, at) < -1.5)
    and world.herds.grazers.all(other => {
      other.id == grazer.id or (other.gait.at - at - vec2(0, 1)).length() > 1.9
    })
}

pub fn very_hot_in_view(world: World) -> Grazer? {
  world.herds.grazers.first_where(grazer => {
    not grazer.body.is_burrowed
      and grazer.body.heat >= heat_limit * 3 / 4
      and is_in_plain_view(world, grazer)
  })
}

pub fn is_like(color: TestColor, coat: Rgb) -> Bool {
  (color.r > color.b) == (coat.r > coat.b) and (color.r > color.g) == (coat.r > coat.g)
}

pub fn brightest(color: TestColor) -> Int { max(color.r, max(color.g, color.b)) }

// Whether a place is so near to the middle of a pixel that a fine line or a dot there fills it.
pub fn is_mid_pixel(place: Vec2) -> Bool {
  ((place * pixels_per_pace).map(shading.fract) - 0.5).length() < 0.2
}

pub fn is_petal(color: TestColor) -> Bool { color.r > 200 and color.g < 160 and color.b < 70 }

pub fn point_at(tab: BrowserTab, place: Vec2) {
  (x, y) = pixel_of(place)
  tab.point_at(css("canvas"), x, y)
}

pub fn click_at(tab: BrowserTab, place: Vec2) {
  point_at(tab, place)
  tab.pointer_down()
  tab.pointer_up()
}

pub fn press_times(tab: BrowserTab, key: Str, count: Int) {
  for _ in 0..count { tab.press(key) }
}

pub fn is_stone(color: TestColor) -> Bool {
  color.r > 150 and color.b > color.r - 30 and color.g > color.r - 30
}

// Sinks every tower, both on the page and in the test's world.
pub fn sink_towers(tab: BrowserTab, edit world: World) {
  for tower in copy world.plain.towers {
    click_at(tab, tower.at)
    world.plain.sink(tower.id)
  }
}

pub fn is_dusty(color: TestColor) -> Bool { color.g > 130 and color.r > 150 }

pub fn color_through(tab: BrowserTab, viewer: Viewer, place: Vec2) -> TestColor {
  pixel = uv_of(viewer, place) * vec2(canvas_width, canvas_height)
  tab.color_at(css("canvas"), F64(pixel.x), F64(pixel.y))
}

pub fn middle_of_longest(corners: [Vec2]) -> Vec2 {
  sides = List.filled_by(corners.size - 1, k => (corners[k], corners[k + 1]))
  (from, to) = sides.max_by(((from, to)) => (to - from).length()) else panic("it has sides")
  from.mix(to, 0.5)
}

// A place in some grazer's shadow from one sun, which the other sun reaches and no grazer covers.
pub fn lone_shadow(world: World, star: Star) -> Vec2 {
  grazers = world.herds.neighbors(world.sky)
  other: Star = if star == :red { :blue } else { :red }
  place = grazers.map(grazer => grazer.shadow(star).tip()).first_where(tip => {
    grazers.all(grazer => {
      grazer.shadow(other).depth(tip) < -1 and (grazer.at - vec2(0, 1) - tip).length() > 2.5
    })
  })

  place else panic("some grazer is at the edge of its herd")
}

pub fn is_inside(part: BoundingBox, whole: BoundingBox) -> Bool {
  whole.x <= part.x <= whole.x + whole.width - part.width
    and whole.y <= part.y <= whole.y + whole.height - part.height
}
