// The hint and the card, in windows of every size.
import test_tabs { BoundingBox, BrowserTab, css, wait }
import ../helpers { is_inside, open_phone }

with test_tabs

const card = css(".card-panel")

fn expect_in_window(tab: BrowserTab, panel: Str, width: Int, height: Int) {
  window = BoundingBox { x: 0.0, y: 0.0, width: F64(width), height: F64(height) }
  expect is_inside(tab.bounding_box(panel), window) and not tab.overflows_horizontally(panel)
}

fn expect_card_fits(tab: BrowserTab, width: Int, height: Int) {
  expect_in_window(tab, card, width, height)
  parts = tab.bounding_boxes(css(".card-panel :is(h2, button, progress, .belly span)"))
  expect parts.size == 5
  for k, part in parts {
    expect is_inside(part, tab.bounding_box(card)) and part.width >= 24.0
    expect not parts[..k].any(other => other.overlaps(part))
  }

  expect not tab.overflows_horizontally(css(".card-panel :is(h2, p, div, label)"))
}

test "in a small window the hint and the card fit, and a finger can stop following" {
  set_time_limit(8m)
  (width, height) = each((360, 340), (390, 370), (427, 240), (320, 240))
  tab = open_phone(width, height)
  tab.set_gpu_drawing(false)
  expect_in_window(tab, css(".hint"), width, height)

  tab.tap("Follow a grazer")
  wait(50ms)
  expect_card_fits(tab, width, height)
  tab.tap("Stop following")
  wait(50ms)
  expect tab.count(card) == 0
}
