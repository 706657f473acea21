// The buttons, their keys, the help, and what Escape does.
import shading { vec2 }
import test_tabs { BrowserTab, css, role, wait }
import ../helpers/pixels { canvas }
import ../helpers/places { far_bloom, other_blooms }
import ../helpers/tabs {
  click_at, draw_once, has_built, is_in_window, open_paused, open_phone, open_world,
}
import ./bloom_move { first_prompt, is_marked, move_button, prompt, second_prompt, shows_bloom }

with test_tabs

test "time can be paused and hurried, by a button or by a key" {
  set_time_limit(4m)
  tab = open_world()
  tab.set_gpu_drawing(false)
  tab.click("Pause")
  wait(2s)
  expect tab.is_visible("Day 1 · night in 1:49")

  tab.press("h")
  wait(2s)
  expect tab.is_visible("Day 1 · night in 1:43")

  tab.click("Hurry")
  wait(2s)
  expect tab.is_visible("Day 1 · night in 1:41")
}

// Whether Pause and Hurry are pressed.
fn pace_buttons(tab: BrowserTab) -> [Bool; 2] {
  [
    tab.attribute("Pause", "aria-pressed") == "true",
    tab.attribute("Hurry", "aria-pressed") == "true",
  ]
}

test "a pause takes the place of hurrying, and time goes on at its usual pace afterward" {
  set_time_limit(4m)
  tab = open_paused()
  for key in ["h", "p"] { tab.press(key) }
  expect pace_buttons(tab) == [true, false] and tab.is_visible("Day 1 · night in 1:49")

  tab.press("p")
  wait(4s)
  expect pace_buttons(tab) == [false, false] and tab.is_visible("Day 1 · night in 1:45")
}

test "the help opens and closes" {
  set_time_limit(4m)
  tab = open_world()
  tab.click("About")
  expect tab.has_text(css("dialog"), "Tap the ground to raise a tower")
  expect tab.has_text(css("dialog"), "Each dawn three orange blooms open")
  expect tab.has_text(css("dialog"), "Once a day, by daylight, you can move a bloom")
  expect tab.bounding_box(css("dialog h2")).y > 0.0
  tab.click("Back to the plain")
  expect tab.count(css("dialog")) == 0
}

test "on a phone the six buttons and the line are in view, and clear of the dial and the plain" {
  set_time_limit(8m)
  tab = open_phone()
  tab.set_gpu_drawing(false)
  tab.tap(move_button)
  for (width, height) in [(320, 568), (390, 800), (800, 390), (568, 320), (568, 260)] {
    tab.resize(width, height)
    expect prompt(tab) == first_prompt and not tab.overflows_horizontally(css(".prompt"))
    buttons = tab.bounding_boxes(css(".controls button"))
    expect buttons.size == 6
    for part in buttons + [tab.bounding_box(css(".prompt"))] {
      expect is_in_window(part, width, height)
      expect part.width >= 24.0 and part.height >= 24.0
      expect not tab.bounding_boxes(css(".dial, canvas")).any(other => other.overlaps(part))
    }
  }
}

fn rest_on(tab: BrowserTab, label: Str) {
  tab.hover(label)
  wait(1s)
  expect tab.texts(role(:tooltip)) == [label]
}

fn is_following(tab: BrowserTab) -> Bool {
  wait(250ms)
  tab.count(css(".card-panel")) == 1
}

test "while a tooltip shows, one Escape calls a move off, or lets go of a grazer" {
  set_time_limit(8m)
  tab = open_paused()
  tab.press("m")
  click_at(tab, far_bloom)
  rest_on(tab, "Hurry")
  tab.press("escape")
  draw_once(tab)
  expect prompt(tab) == "" and not is_marked(tab, far_bloom) and not tab.is_disabled(move_button)

  click_at(tab, vec2(-14, -30))
  expect has_built(tab, vec2(-14, -30)) and shows_bloom(tab, far_bloom)

  tab.press("g")
  rest_on(tab, "Hurry")
  expect is_following(tab)
  tab.press("escape")
  expect not is_following(tab)
}

// What's under way: a dialog, a bloom's move and following a grazer.
fn under_way(tab: BrowserTab) -> [Bool; 3] {
  [tab.count(css("dialog")) == 1, prompt(tab) != "", is_following(tab)]
}

test "each Escape ends just one thing, in order, wherever the mouse and the focus have been resting" {
  set_time_limit(64m)
  tab = open_paused()
  tab.set_frame_rate(4)
  labels = ["Pause", "Hurry", "Follow a grazer", move_button, "Diary", "About"]
  for k, label in labels {
    for by_mouse in [true, false] {
      for key in ["g", "m"] { tab.press(key) }
      click_at(tab, other_blooms[0])
      tab.click(role(:button, if k % 2 == 0 { "Diary" } else { "About" }))
      wait(1s)
      expect under_way(tab) == [true, true, true]

      for left in [[false, true, true], [false, false, true], [false, false, false]] {
        tab.press("escape")
        expect under_way(tab) == left

        // It still hides the tooltip, though closing a dialog may bring one up.
        expect left[1] or not tab.is_visible(role(:tooltip))

        // A tooltip only comes back once the mouse or the focus has been elsewhere.
        if by_mouse { tab.hover(css(".census")) } else { tab.focus(canvas) }
        if by_mouse { tab.hover(role(:button, label)) } else { tab.focus(role(:button, label)) }
        wait(1s)
        expect tab.texts(role(:tooltip)) == [label]
      }

      // The view has to glide back out before the bloom is where it was.
      wait(3s)
    }
  }
}

test "a dialog takes the first Escape and only closes, and the next two go on from there" {
  set_time_limit(8m)
  (tab, (label, key)) = (open_paused(), each(("Diary", "d"), ("About", "?")))
  tab.set_frame_rate(4)
  for by_mouse in [true, false] {
    for first in ["g", "m"] { tab.press(first) }
    click_at(tab, other_blooms[0])

    // A key can open it just before the tooltip is due.
    tab.hover(label)
    if by_mouse { tab.click(label) } else { tab.press(key) }
    wait(1s)
    tab.press("escape")
    expect under_way(tab) == [false, true, true] and prompt(tab) == second_prompt
    for left in [[false, false, true], [false, false, false]] {
      wait(1s)
      tab.press("escape")
      expect under_way(tab) == left
    }

    wait(3s)
  }
}
