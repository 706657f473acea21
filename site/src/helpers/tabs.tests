// For the page's tests: opening it, letting its time pass, and acting on it.
import shading { Vec2, vec2 }
import test_tabs { BoundingBox, BrowserTab, open_blank_tab, wait }
import ../world { World }
import ./pixels { Framing, canvas, color_of, is_stone, pixel_of, usual }
import ./time { run_for, run_until }

fn open_page(width: Int, height: Int, has_touch_screen: Bool) -> BrowserTab {
  tab = open_blank_tab()
  tab.add_gpu()
  if has_touch_screen { tab.add_touch_screen() }
  tab.resize(width, height)
  tab.visit("/")
  wait(50ms)
  tab
}

// The wait in `open_page` is this many ticks long.
const ticks_while_opening = 3

// Just the world that a page has once it has been opened, for a test to look into and run beside
// it. The plain is chaotic, so what's done to one has to be done to the other in the same tick.
pub fn world_on_page(is_tall: Bool = false) -> World {
  var world = World(is_tall)
  run_until(edit world, world.sky.tick + ticks_while_opening)
  world
}

// This window has the usual canvas, with the status on its left.
pub fn open_world() -> BrowserTab { open_page(904, 450, false) }

pub fn open_phone(width: Int = 360, height: Int = 720) -> BrowserTab {
  open_page(width, height, true)
}

pub fn open_paused() -> BrowserTab {
  tab = open_world()
  tab.click("Pause")
  tab.set_gpu_drawing(false)
  tab
}

// Lets time pass, and draws only the last frame.
pub fn skip_time(tab: BrowserTab, seconds: Int) {
  tab.set_gpu_drawing(false)
  tab.set_frame_rate(4)
  wait(1s * seconds - 250ms)
  tab.set_gpu_drawing(true)
  wait(250ms)
}

// Lets the page hear the input, and draws just one frame of it.
pub fn draw_once(tab: BrowserTab) {
  tab.set_frame_rate(4)
  wait(250ms)
  tab.set_gpu_drawing(true)
  wait(250ms)
  tab.set_gpu_drawing(false)
}

// Lets time pass both on the page and in a world that the test can look into.
pub fn skip(tab: BrowserTab, edit world: World, seconds: Int) {
  skip_time(tab, seconds)
  run_for(edit world, seconds)
}

pub fn point_at(tab: BrowserTab, place: Vec2) {
  (x, y) = pixel_of(place)
  tab.point_at(canvas, x, y)
}

pub fn click_at(tab: BrowserTab, place: Vec2) {
  point_at(tab, place)
  tab.pointer_down()
  tab.pointer_up()
}

pub fn finger_down_at(tab: BrowserTab, place: Vec2, framing: Framing = usual, finger: Int = 1) {
  (x, y) = pixel_of(place, framing)
  tab.finger_down(canvas, x, y, finger: finger)
}

pub fn finger_tap_at(tab: BrowserTab, place: Vec2, framing: Framing = usual) {
  finger_down_at(tab, place, framing)
  tab.finger_up()
}

pub fn press_times(tab: BrowserTab, key: Str, count: Int) {
  for _ in 0..count { tab.press(key) }
}

// Gives a tower two seconds to rise at this place. Even the smallest kind shows at the lower of the
// two heights, and one that was raised by a tap must show at both.
pub fn has_built(tab: BrowserTab, foot: Vec2) -> Bool {
  skip_time(tab, 2)
  tab.set_gpu_drawing(false)
  is_there = is_stone(color_of(tab, foot - vec2(0, 4)))
  expect is_stone(color_of(tab, foot - vec2(0, 6.5))) == is_there
  is_there
}

// Sinks every tower, both on the page and in the test's world.
pub fn sink_towers(tab: BrowserTab, edit world: World) {
  for tower in copy world.plain.towers {
    click_at(tab, tower.at)
    world.plain.sink(tower.id)
  }
}

pub fn is_inside(part: BoundingBox, whole: BoundingBox) -> Bool {
  whole.x <= part.x <= whole.x + whole.width - part.width
    and whole.y <= part.y <= whole.y + whole.height - part.height
}

pub fn is_in_window(part: BoundingBox, width: Int, height: Int) -> Bool {
  is_inside(part, BoundingBox { x: 0.0, y: 0.0, width: F64(width), height: F64(height) })
}
