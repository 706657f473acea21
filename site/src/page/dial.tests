import test_tabs { BrowserTab, css, wait }
import ../helpers { open_paused }

with test_tabs

const dial = css(".dial svg")

fn told_of(tab: BrowserTab, star: Star) -> Text? {
  wait(50ms)
  tab.attribute("The {star.name} sun", "aria-valuetext")
}

test "a right click on the dial moves no sun" {
  set_time_limit(4m)
  tab = open_paused()
  before = Star.all.map(star => told_of(tab, star))
  tab.right_click(dial)
  expect Star.all.map(star => told_of(tab, star)) == before
}

test "a second finger on the dial doesn't take over the first one's drag" {
  set_time_limit(4m)
  tab = open_paused()
  tab.finger_down(dial, -35.0, -15.0)
  tab.finger_down(dial, 10.0, -35.0, finger: 2)
  tab.finger_move(dial, 0.0, 32.0)
  expect told_of(tab, :red) == "bearing 180°, 30° high"
}

test "each finger moves the sun that it took and no other, whichever lands or lifts first" {
  set_time_limit(4m)
  tab = open_paused()

  // Finger 1 takes the red sun to the south, and finger 2 takes the blue one to the east.
  paths = [((-35.0, -15.0), (0.0, 32.0)), ((10.0, -35.0), (32.0, 0.0))]
  (lands_first, lifts_first) = (each(0, 1), each(0, 1))
  for k in [lands_first, 1 - lands_first] {
    (x, y) = paths[k].0
    tab.finger_down(dial, x, y, finger: k + 1)
  }

  // A third finds its sun taken.
  tab.finger_down(dial, -30.0, -10.0, finger: 3)
  for k in [lifts_first, 1 - lifts_first] {
    (x, y) = paths[k].1
    tab.finger_move(dial, x, y, finger: k + 1)
    tab.finger_up(finger: k + 1)
  }

  tab.finger_move(dial, -20.0, 20.0, finger: 3)
  expect told_of(tab, :red) == "bearing 180°, 30° high"
  expect told_of(tab, :blue) == "bearing 90°, 30° high"
}
