// Moving a bloom on the page, by mouse, key and finger.
import shading { Vec2, direction, vec2 }
import test_tabs { BrowserTab, css, wait }
import ../draw/flowers { Flower }
import ../helpers/pixels {
  along_petal, color_of, dimmest, framing_of, is_stone, look_of, shows_petal,
}
import ../helpers/places { building_plot, clearing, far_bloom, other_blooms }
import ../helpers/tabs {
  click_at, draw_once, finger_tap_at, has_built, open_paused, open_phone, press_times, skip_time,
  world_on_page,
}
import ../helpers/time { dawn, run_until }
import ../world { World }

with test_tabs

pub const move_button = "Move a bloom"
pub const first_prompt = "Tap a bloom to move it."
pub const second_prompt = "Now tap its new place."

pub fn prompt(tab: BrowserTab) -> Text {
  wait(250ms)
  tab.texts(css(".prompt")).join("")
}

// A petal on each of three flowers of a whole bloom, worked out without flowers.stet.
fn petals_of(bloom: Vec2) -> List<Vec2> {
  [F32(0), 9, 20].map(k => {
    at = bloom + direction(k * 2.4) * (((k + 0.5) / 34).sqrt() * 5.4)
    along_petal(Flower { at, radius: 0.95, twist: k }, 0, 0.55)
  })
}

pub fn shows_bloom(tab: BrowserTab, bloom: Vec2) -> Bool { shows_petal(tab, petals_of(bloom)) }

pub fn is_marked(tab: BrowserTab, bloom: Vec2) -> Bool {
  [vec2(7, 0), vec2(0, 7)].all(offset => dimmest(color_of(tab, bloom + offset)) > 240)
}

// The stroke across a refusal is darker than a red shadow.
fn is_crossed_out(tab: BrowserTab, at: Vec2) -> Bool {
  color = color_of(tab, at)
  color.r > 150 and color.g < 20
}

fn expect_moved(tab: BrowserTab) {
  draw_once(tab)
  for bloom in other_blooms + [clearing] { expect shows_bloom(tab, bloom) }
  expect not shows_bloom(tab, far_bloom) and not is_marked(tab, far_bloom)
  expect tab.is_disabled(move_button) and prompt(tab) == ""
}

test "M and two taps move a bloom, and then the button is disabled and a tap raises a tower" {
  set_time_limit(8m)
  tab = open_paused()
  draw_once(tab)
  expect shows_bloom(tab, far_bloom) and not shows_bloom(tab, clearing)

  tab.press("m")
  expect prompt(tab) == first_prompt and tab.count(css(".hint")) == 0
  expect tab.attribute(move_button, "aria-pressed") == "true"
  click_at(tab, far_bloom)
  expect prompt(tab) == second_prompt
  click_at(tab, clearing)
  expect_moved(tab)
  expect look_of(color_of(tab, far_bloom + vec2(2, -3))) == :sunlit

  tab.press("m")
  expect prompt(tab) == ""
  click_at(tab, building_plot)
  expect has_built(tab, building_plot)
}

test "a tap that misses or finds no room is crossed out, and the bloom stays marked" {
  set_time_limit(8m)
  tab = open_paused()
  tab.click(move_button)
  click_at(tab, building_plot)
  draw_once(tab)
  expect is_crossed_out(tab, building_plot) and prompt(tab) == first_prompt
  expect not has_built(tab, building_plot) and not is_crossed_out(tab, building_plot)

  tower_top = color_of(tab, vec2(22, -2))
  click_at(tab, far_bloom)
  for place in [vec2(22, 4), vec2(8, 8), vec2(-66, 20)] {
    click_at(tab, place)
    draw_once(tab)
    expect is_crossed_out(tab, place) and is_marked(tab, far_bloom) and shows_bloom(tab, far_bloom)
  }

  click_at(tab, clearing)
  expect_moved(tab)
  expect color_of(tab, vec2(22, -2)) == tower_top
}

test "Escape, M or the button calls a move off, and leaves the bloom unmarked where it was" {
  set_time_limit(8m)
  tab = open_paused()
  for way in ["escape", "m", move_button] {
    tab.press("m")
    click_at(tab, far_bloom)
    expect prompt(tab) == second_prompt
    if way == move_button { tab.click(move_button) } else { tab.press(way) }
    draw_once(tab)
    expect shows_bloom(tab, far_bloom) and not is_marked(tab, far_bloom)
    expect prompt(tab) == "" and not tab.is_disabled(move_button)
    expect tab.attribute(move_button, "aria-pressed") == "false"
  }
}

test "dusk calls a move off and disables the button, and dawn brings one more move" {
  set_time_limit(16m)
  tab = open_paused()
  tab.press("m")
  click_at(tab, far_bloom)
  tab.press("h")
  skip_time(tab, 37)
  tab.set_gpu_drawing(false)
  tab.press("p")
  tab.press("m")
  expect tab.has_text(css(".time"), "Night 1")
    and prompt(tab) == ""
    and tab.is_disabled(move_button)

  click_at(tab, building_plot)
  tab.press("h")
  skip_time(tab, 13)
  tab.press("p")
  expect is_stone(color_of(tab, building_plot - vec2(0, 6.5)))

  // Nothing is eaten at night, so it doesn't matter just when the tower rose.
  var world = world_on_page()
  run_until(edit world, dawn(2) - 1)
  _ = world.plain.raise(building_plot, 16)
  world.step()
  opened = world.pasture.blooms
  expect tab.has_text(css(".time"), "Day 2") and not tab.is_disabled(move_button)
  expect opened.size == 3 and opened.all(bloom => shows_bloom(tab, bloom))

  tab.set_gpu_drawing(false)
  for (from, to) in [(opened[0], clearing), (opened[1], opened[0])] {
    tab.press("m")
    for place in [from, to] { click_at(tab, place) }
    draw_once(tab)
    expect tab.is_disabled(move_button)
      and shows_bloom(tab, clearing)
      and not shows_bloom(tab, opened[0])
  }
}

test "a moved bloom withers at dusk, and at dawn the button is enabled again" {
  set_time_limit(16m)
  tab = open_paused()
  tab.press("m")
  for place in [far_bloom, clearing] { click_at(tab, place) }
  expect_moved(tab)

  tab.press("h")
  skip_time(tab, 37)
  expect tab.has_text(css(".time"), "Night 1") and tab.is_disabled(move_button)
  for bloom in other_blooms + [clearing, far_bloom] {
    // However dim it is, nothing but a petal has this hue.
    expect not petals_of(bloom).any(place => {
      color = color_of(tab, place)
      3 * color.g < 2 * color.r and 3 * color.b < color.r
    })
  }

  skip_time(tab, 10)
  expect tab.has_text(css(".time"), "Day 2") and not tab.is_disabled(move_button)
}

test "a bloom can be moved with the keyboard alone, from the key or from the button" {
  set_time_limit(8m)
  tab = open_paused()
  if each(false, true) { tab.press("m") } else { tab.press_in(move_button, "enter") }

  // The ring starts in the middle, and each press of an arrow is 2.88 paces across or 1.8 down.
  press_times(tab, "right", 17)
  tab.press("enter")
  expect prompt(tab) == second_prompt
  press_times(tab, "left", 20)
  press_times(tab, "up", 8)
  tab.press("space")
  expect_moved(tab)
}

// On a phone a petal is only a pixel or two wide, so a test looks all round a bloom's middle.
fn all_round(middle: Vec2) -> List<Vec2> {
  List.filled_by(8, k => middle + direction(F32(k)) * 1.5)
}

test "a finger moves a bloom to just where it taps, even if the phone was turned after loading" {
  set_time_limit(16m)
  ((width, height), is_turned) = (each((320, 568), (390, 800), (800, 390)), each(false, true))
  tab = if is_turned { open_phone(width: height, height: width) } else { open_phone(width, height) }
  tab.set_gpu_drawing(false)
  tab.tap("Pause")
  tab.resize(width, height)

  // Both plains have room in this corner, and turning one takes its right side to the bottom.
  is_tall = (width < height) != is_turned
  on_plain = [
    World(is_tall).pasture.blooms[0],
    if is_tall { vec2(-32, -56) } else { vec2(-56, -32) },
  ]
  [from, to] =
    on_plain.map(at => if is_turned { vec2(-at.y, at.x) } else { at }) else panic("there are two")
  draw_once(tab)
  framing = framing_of(tab)
  expect shows_petal(tab, all_round(from), framing) and not shows_petal(tab, all_round(to), framing)

  tab.tap(move_button)
  for place in [from, to] { finger_tap_at(tab, place, framing) }
  draw_once(tab)
  expect shows_petal(tab, all_round(to), framing) and not shows_petal(tab, all_round(from), framing)
  expect tab.is_disabled(move_button)
}
