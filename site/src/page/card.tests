// What the hint and the card say, and how they fit in windows of every size.
import shading { vec2 }
import test_tabs { BrowserTab, becomes_true, css, wait }
import ../helpers/pixels { canvas }
import ../helpers/tabs {
  click_at, is_in_window, is_inside, open_paused, open_phone, open_world, press_times,
  world_on_page,
}
import ../rules/belly

with test_tabs

const card = css(".card-panel")

test "a hint says what to try, until the viewer has tried something" {
  set_time_limit(4m)
  tab = open_world()
  expect tab.has_text(css(".hint"), "Tap the ground") and tab.has_text(css(".hint"), "blooms")
  click_at(tab, vec2(-52, 14))
  expect tab.count(css(".hint")) == 0
}

test "a grazer that's followed has a card with its thoughts and its belly, until Escape" {
  set_time_limit(4m)
  (tab, grazer) = (open_paused(), world_on_page().herds.grazers[9])
  click_at(tab, grazer.gait.at)
  wait(250ms)
  expect tab.texts(css(".card-panel h2, .card-panel p")) == [
    "Bobbin of the Mint herd",
    "Grazing. This shade should last a good while.",
    "Leaves a closing refuge 0.3 s early.",
  ]

  expect tab.texts(css(".belly span")) == ["{grazer.belly * 100 / belly.full}%"]
  tab.press("escape")
  wait(250ms)
  expect tab.count(card) == 0
}

fn expect_in_window(tab: BrowserTab, panel: Str, width: Int, height: Int) {
  expect is_in_window(tab.bounding_box(panel), width, height)
  expect not tab.overflows_horizontally(panel)
}

fn expect_card_fits(tab: BrowserTab, width: Int, height: Int) {
  expect_in_window(tab, card, width, height)
  parts = tab.bounding_boxes(css(".card-panel :is(h2, button, progress, .belly span)"))
  expect parts.size == 5
  for k, part in parts {
    expect is_inside(part, tab.bounding_box(card)) and part.width >= 24.0
    expect not parts[..k].any(other => other.overlaps(part))
  }

  expect not tab.overflows_horizontally(css(".card-panel :is(h2, p, div, label)"))
}

test "the card is as wide as each window allows, and gives the hint back if nothing was tapped" {
  set_time_limit(4m)
  tab = open_paused()
  tab.press("g")
  wait(50ms)
  for (width, height, card_width) in [
    (1280, 800, 352), (390, 800, 242), (568, 260, 240), (568, 320, 236), (360, 340, 168),
  ] {
    tab.resize(width, height)
    expect tab.bounding_box(card).width == F64(card_width)
  }

  tab.press("escape")
  wait(50ms)
  expect tab.count(card) == 0 and tab.has_text(css(".hint"), "Tap the ground")
}

test "in a small window the hint and the card fit, and a finger can stop following" {
  set_time_limit(8m)
  (width, height) = each((360, 340), (390, 370), (427, 240), (320, 240))
  tab = open_phone(width, height)
  tab.set_gpu_drawing(false)
  expect_in_window(tab, css(".hint"), width, height)

  tab.tap("Follow a grazer")
  wait(50ms)
  expect_card_fits(tab, width, height)
  tab.tap("Stop following")
  wait(50ms)
  expect tab.count(card) == 0
}

// These lie on both sides of each size at which the layout changes.
fn windows() -> List<(Int, Int)> {
  [320, 321, 360, 400, 480, 559, 560, 640, 641, 1280].flat_map(
    width => [240, 319, 320, 360, 384, 385, 480, 481, 800].map(height => (width, height))
  )
}

// A word for each line is no way to read, and the strip has the buttons and the dial.
fn expect_readable(tab: BrowserTab, panel: Str) {
  box = tab.bounding_box(panel)
  expect box.width >= 120.0 and is_inside(box, tab.bounding_box(canvas))
}

test "in every window from 320 by 240 up, the hint and the wordiest card fit over the plain" {
  set_time_limit(256m)
  is_phone = each(false, true)
  tab = if is_phone { open_phone() } else { open_world() }
  tab.set_gpu_drawing(false)
  for (width, height) in windows() {
    tab.resize(width, height)
    expect_in_window(tab, css(".hint"), width, height)
    expect_readable(tab, css(".hint"))
  }

  press_times(tab, "g", 44)
  tab.set_frame_rate(4)
  wait(250ms)

  // The longest thought takes days to come, so it's tried where the button takes the most room.
  if is_phone {
    tab.press("h")
    expect becomes_true(5m, () => tab.has_text(css(".thought"), "Dashing for food"))
    expect tab.has_text(css(".belly span"), "hungry")
  }

  tab.press("p")
  expect tab.texts(css(".card-panel h2")) == ["Wumble of the Honey herd"]
  for (width, height) in windows() {
    tab.resize(width, height)
    expect_card_fits(tab, width, height)
    expect_readable(tab, card)
  }
}
