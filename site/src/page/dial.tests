import test_tabs { BrowserTab, css, wait }
import ../helpers { open_world }

with test_tabs

const dial = css(".dial svg")

fn open_paused() -> BrowserTab {
  tab = open_world()
  tab.click("Pause")
  tab.set_gpu_drawing(false)
  tab
}

fn told_of(tab: BrowserTab, star: Star) -> Text? {
  wait(50ms)
  tab.attribute("The {star.name} sun", "aria-valuetext")
}

test "a right click on the dial moves no sun" {
  set_time_limit(4m)
  tab = open_paused()
  before = Star.all.map(star => told_of(tab, star))
  tab.right_click(dial)
  expect Star.all.map(star => told_of(tab, star)) == before
}

test "a second finger on the dial doesn't take over the first one's drag" {
  set_time_limit(4m)
  tab = open_paused()
  tab.finger_down(dial, -35.0, -15.0)
  tab.finger_down(dial, 10.0, -35.0, finger: 2)
  tab.finger_move(dial, 0.0, 32.0)
  expect told_of(tab, :red) == "bearing 180°, 30° high"
}
