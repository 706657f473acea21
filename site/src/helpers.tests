// For the page's tests: opening it, acting on it, and telling what a pixel shows.
import shading { Vec2, vec2 }
import test_tabs { BoundingBox, BrowserTab, TestColor, open_blank_tab, wait }
import ./grazers/grazer { Grazer }
import ./helpers/pixels { Framing, canvas, color_of, is_in_plain_view, is_stone, pixel_of, usual }
import ./helpers/time { run_for }
import ./land/sky { Star }
import ./rules/body { heat_limit }
import ./world { World }

// This window has the usual canvas, with the status on its left.
pub fn open_world() -> BrowserTab {
  tab = open_blank_tab()
  tab.add_gpu()
  tab.resize(904, 450)
  tab.visit("/")
  wait(50ms)
  tab
}

pub fn open_phone(width: Int = 360, height: Int = 720) -> BrowserTab {
  tab = open_blank_tab()
  tab.add_gpu()
  tab.add_touch_screen()
  tab.resize(width, height)
  tab.visit("/")
  wait(50ms)
  tab
}

pub fn open_paused() -> BrowserTab {
  tab = open_world()
  tab.click("Pause")
  tab.set_gpu_drawing(false)
  tab
}

// Lets time pass, and draws only the last frame.
pub fn skip_time(tab: BrowserTab, seconds: Int) {
  tab.set_gpu_drawing(false)
  tab.set_frame_rate(4)
  wait(1s * seconds - 250ms)
  tab.set_gpu_drawing(true)
  wait(250ms)
}

// Lets time pass both on the page and in a world that the test can look into.
pub fn skip(tab: BrowserTab, edit world: World, seconds: Int) {
  skip_time(tab, seconds)
  run_for(edit world, seconds)
}

pub fn very_hot_in_view(world: World) -> Grazer? {
  world.herds.grazers.first_where(grazer => {
    not grazer.body.is_burrowed
      and grazer.body.heat >= heat_limit * 3 / 4
      and is_in_plain_view(world, grazer)
  })
}

pub fn point_at(tab: BrowserTab, place: Vec2) {
  (x, y) = pixel_of(place)
  tab.point_at(canvas, x, y)
}

pub fn click_at(tab: BrowserTab, place: Vec2) {
  point_at(tab, place)
  tab.pointer_down()
  tab.pointer_up()
}

pub fn finger_down_at(tab: BrowserTab, place: Vec2, framing: Framing = usual, finger: Int = 1) {
  (x, y) = pixel_of(place, framing)
  tab.finger_down(canvas, x, y, finger: finger)
}

pub fn finger_tap_at(tab: BrowserTab, place: Vec2, framing: Framing = usual) {
  finger_down_at(tab, place, framing)
  tab.finger_up()
}

pub fn press_times(tab: BrowserTab, key: Str, count: Int) {
  for _ in 0..count { tab.press(key) }
}

// Gives a tower two seconds to rise at this place. Even the smallest kind shows at the lower of the
// two heights, and one that was raised by a tap must show at both.
pub fn has_built(tab: BrowserTab, foot: Vec2) -> Bool {
  skip_time(tab, 2)
  tab.set_gpu_drawing(false)
  is_there = is_stone(color_of(tab, foot - vec2(0, 4)))
  expect is_stone(color_of(tab, foot - vec2(0, 6.5))) == is_there
  is_there
}

// Sinks every tower, both on the page and in the test's world.
pub fn sink_towers(tab: BrowserTab, edit world: World) {
  for tower in copy world.plain.towers {
    click_at(tab, tower.at)
    world.plain.sink(tower.id)
  }
}

pub fn is_dusty(color: TestColor) -> Bool { color.g > 130 and color.r > 150 }

pub fn middle_of_longest(corners: [Vec2]) -> Vec2 {
  sides = List.filled_by(corners.size - 1, k => (corners[k], corners[k + 1]))
  (from, to) = sides.max_by(((from, to)) => (to - from).length()) else panic("it has sides")
  from.mix(to, 0.5)
}

// A place in some grazer's shadow from one sun, which the other sun reaches and no grazer covers.
pub fn lone_shadow(world: World, star: Star) -> Vec2 {
  grazers = world.herds.neighbors(world.sky)
  other: Star = if star == :red { :blue } else { :red }
  place = grazers.map(grazer => grazer.shadow(star).tip()).first_where(tip => {
    grazers.all(grazer => {
      grazer.shadow(other).depth(tip) < -1 and (grazer.at - vec2(0, 1) - tip).length() > 2.5
    })
  })

  place else panic("some grazer is at the edge of its herd")
}

pub fn is_inside(part: BoundingBox, whole: BoundingBox) -> Bool {
  whole.x <= part.x <= whole.x + whole.width - part.width
    and whole.y <= part.y <= whole.y + whole.height - part.height
}
