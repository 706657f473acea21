// Building and looking around on the plain, by mouse, finger and key.
import test_tabs { BrowserTab, css, wait }
import ../helpers/pixels {
  Framing, Look, all_over_the_plain, canvas, color_of, is_stone, look_due, look_of, pixel_of, usual,
}
import ../helpers/tabs {
  click_at, finger_down_at, finger_tap_at, has_built, open_paused, open_world, point_at,
  press_times, skip, skip_time, world_on_page,
}
import ../land/sky { Star }
import ../viewer/portrait { Portrait }

with test_tabs

test "a click raises a tower that casts both shadows, and another sinks it" {
  set_time_limit(4m)
  var world = world_on_page()
  tab = open_world()
  (foot, top) = (vec2(-52, 14), vec2(-52, 7.5))
  expect not is_stone(color_of(tab, top))

  click_at(tab, foot)
  _ = world.plain.raise(foot, 16)
  skip(tab, edit world, 3)
  expect is_stone(color_of(tab, top))
  for (star, look) in [(Star.red, Look.blue), (Star.blue, Look.red)] {
    expect look_of(color_of(tab, foot + world.sky.sun(star).away() * 11)) == look
  }

  click_at(tab, top)
  skip(tab, edit world, 3)
  expect not is_stone(color_of(tab, top))
}

test "a tower that won't fit is crossed out" {
  set_time_limit(4m)
  tab = open_world()
  click_at(tab, vec2(66, 0))
  wait(50ms)
  expect look_of(color_of(tab, vec2(66, 0))) == :red
}

// What was at a pixel of the first screen should now be at `pixel * scale + shift`. The first and
// the last place of each look are at the edges of shadows, so a small slip shows.
fn expect_view(tab: BrowserTab, scale: F32, shift: Vec2) {
  skip_time(tab, 1)
  world = world_on_page()
  framing = Framing {
    middle: usual.middle * scale + shift,
    pixels_per_pace: usual.pixels_per_pace * scale,
  }

  in_window = all_over_the_plain().filter(place => {
    (x, y) = pixel_of(place, framing)
    10.0 < x < 710.0 and 10.0 < y < 440.0
  })

  for look in [Look.sunlit, Look.red, Look.blue] {
    due = in_window.filter(place => look_due(world, place) == look)
    for place in [due[0], due[due.size / 2], due[due.size - 1]] {
      expect look_of(color_of(tab, place, framing)) == look
    }
  }

  tab.set_gpu_drawing(false)
}

// Two fingers start this far to each side of (300, 180), and end that far.
fn pinch(tab: BrowserTab, from: F64, to: F64) {
  tab.finger_down(canvas, 300.0 - from, 180.0)
  tab.finger_down(canvas, 300.0 + from, 180.0, finger: 2)
  tab.finger_move(canvas, 300.0 - to, 180.0)
  tab.finger_move(canvas, 300.0 + to, 180.0, finger: 2)
  tab.finger_up()
  tab.finger_up(finger: 2)
}

test "the wheel zooms in" {
  set_time_limit(4m)
  tab = open_world()
  expect not is_stone(color_of(tab, vec2(-69, -14)))

  // Five times closer, that pixel shows the top of the tower that's left of the middle.
  for _ in 0..6 { tab.scroll_by(canvas, 0.0, -300.0) }
  wait(50ms)
  expect is_stone(color_of(tab, vec2(-69, -14)))
}

test "a pinch zooms about the fingers, one finger then drags the plain, and a pinch zooms out" {
  set_time_limit(4m)
  tab = open_paused()
  pinch(tab, 40.0, 80.0)
  expect_view(tab, 2, vec2(-300, -180))

  tab.finger_down(canvas, 400.0, 200.0)
  tab.finger_move(canvas, 250.0, 260.0)
  tab.finger_up()
  expect_view(tab, 2, vec2(-450, -120))

  pinch(tab, 80.0, 30.0)
  expect_view(tab, 1, Vec2.zero())
}

test "the mouse drags the plain while its button is down, and only then" {
  set_time_limit(4m)
  tab = open_paused()
  pinch(tab, 40.0, 80.0)
  tab.point_at(canvas, 300.0, 250.0)
  tab.pointer_down()
  tab.point_at(canvas, 420.0, 170.0)
  tab.pointer_up()
  tab.point_at(canvas, 715.0, 225.0)
  expect_view(tab, 2, vec2(-180, -260))
}

// There's room for a tower here, in a red shadow.
const spot = vec2(-52, 14)

test "a drag, a second finger or an interruption raises no tower where a tap would" {
  set_time_limit(4m)
  tab = open_paused()

  // The whole plain is in view, so a drag leaves it where it is.
  point_at(tab, spot)
  tab.pointer_down()
  tab.point_at(canvas, 200.0, 200.0)
  tab.pointer_up()
  expect not has_built(tab, spot)

  finger_down_at(tab, spot)
  finger_down_at(tab, spot + vec2(0.4, 0), finger: 2)
  expect not has_built(tab, spot)
  tab.finger_up()
  tab.finger_up(finger: 2)

  finger_down_at(tab, spot)
  tab.cancel_touch()
  expect not has_built(tab, spot)

  finger_tap_at(tab, spot)
  expect has_built(tab, spot)
}

// Whether, once the GPU is back, the spot has no tower of any height on it.
fn is_still_bare(tab: BrowserTab) -> Bool {
  skip_time(tab, 5)
  [spot - vec2(0, 3), spot].all(place => look_of(color_of(tab, place)) == :red)
}

test "a click that ends while the GPU is away doesn't go on raising a tower" {
  set_time_limit(4m)
  tab = open_paused()
  point_at(tab, spot)
  tab.pointer_down()
  tab.lose_gpu(missing_for: 1s)
  wait(50ms)
  tab.pointer_up()
  expect is_still_bare(tab)
}

test "a press that's interrupted by the loss of the GPU does nothing, however and whenever it ends" {
  set_time_limit(4m)
  tab = open_paused()
  tab.set_frame_rate(4)
  ends_after = each(250ms, 3s)

  point_at(tab, spot)
  tab.pointer_down()
  lose_gpu_until(tab, ends_after, () => tab.pointer_up())
  finger_down_at(tab, spot)
  lose_gpu_until(tab, ends_after, () => tab.finger_up())
  finger_down_at(tab, spot)
  lose_gpu_until(tab, ends_after, () => tab.cancel_touch())
  expect is_still_bare(tab)
}

// The GPU is back after two seconds.
fn lose_gpu_until(tab: BrowserTab, ends_after: Duration, end_press: fn()) {
  tab.lose_gpu(missing_for: 1s)
  wait(ends_after)
  end_press()
  wait(3s)
}

// Tab leads to the plain first. Its ring starts in the middle, and goes to within a pace of the
// spot.
fn aim_by_keys() -> BrowserTab {
  tab = open_world()
  tab.set_gpu_drawing(false)
  tab.press("p")
  tab.press("tab")
  press_times(tab, "left", 18)
  press_times(tab, "down", 8)
  tab
}

test "a tower can be raised with the keyboard alone" {
  set_time_limit(4m)
  tab = aim_by_keys()
  tab.press("enter")
  expect has_built(tab, spot)
}

test "Enter and Space each do what a finger does: heighten a tower, sink it and follow a grazer" {
  set_time_limit(4m)
  (tab, key) = (aim_by_keys(), each("enter", "space"))

  // Only a tower that has been held for a while has its top this far up.
  tab.key_down(key)
  for _ in 0..3 {
    wait(1s)
    tab.key_repeat(key)
  }

  tab.key_up(key)
  skip_time(tab, 2)
  expect is_stone(color_of(tab, spot - vec2(0, 10)))

  tab.press(key)
  expect is_still_bare(tab)

  // Each press of an arrow is 2.88 paces across or 1.8 down.
  tab.set_gpu_drawing(false)
  grazer = world_on_page().herds.grazers[9].gait.at
  press_times(tab, "right", 18 + (grazer.x / 2.88).round().to_int_clamped())
  press_times(tab, "up", 8 - (grazer.y / 1.8).round().to_int_clamped())
  tab.press(key)
  wait(250ms)
  expect tab.has_text(css(".card-panel h2"), "of the Mint herd")
}

test "a click or Enter follows a grazer that shows through a tower, and on bare stone sinks it" {
  set_time_limit(16m)
  var world = world_on_page()
  (tab, by_keys) = (open_world(), each(false, true))
  skip(tab, edit world, 92)
  tab.press("p")
  tab.set_gpu_drawing(false)
  expect tab.is_visible("Day 1 · night in 0:17")

  // The ring can reach both of these places on the tower at (-15, 2).
  (fur, stone) = (vec2(-14.4, -3.6), vec2(-14.4, 0))
  faint = world.herds.grazers.first_where(one => (one.gait.at - vec2(0, 0.4) - fur).length() < 1)
    else panic("a herd shelters behind it at this hour")
  tab.focus(canvas)
  press_times(tab, "left", 5)
  press_times(tab, "up", 2)
  if by_keys { tab.press("enter") } else { click_at(tab, fur) }
  wait(250ms)
  expect tab.texts(css(".card-panel h2")) == [Portrait.of(faint).name]

  tab.click("Stop following")
  skip_time(tab, 4)
  standing = color_of(tab, stone)
  tab.focus(canvas)
  press_times(tab, "down", 2)
  if by_keys { tab.press("enter") } else { click_at(tab, stone) }
  skip_time(tab, 4)
  expect is_stone(standing) and not is_stone(color_of(tab, stone))
}

test "the keys zoom about the ring, slide the plain when it meets the edge, and zoom back out" {
  set_time_limit(4m)
  tab = open_paused()
  tab.focus(canvas)
  press_times(tab, "left", 5)
  tab.press("+")
  expect_view(tab, 2, vec2(-288, -225))

  // The ring stops 23 presses from the middle, so the last five slide the plain by 72 pixels.
  press_times(tab, "right", 33)
  expect_view(tab, 2, vec2(-360, -225))

  tab.press("0")
  expect_view(tab, 1, Vec2.zero())
}

test "a key that's still down when the plain loses the focus raises nothing" {
  set_time_limit(4m)
  tab = aim_by_keys()
  tab.key_down("enter")
  tab.press("tab")
  expect is_still_bare(tab)
}
