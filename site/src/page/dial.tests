import test_tabs { BoundingBox, BrowserTab, css, wait }
import ../helpers/pixels { canvas, color_of, framing_of, is_stone, look_of, pixel_of }
import ../helpers/tabs {
  finger_tap_at, is_in_window, open_paused, open_phone, open_world, skip_time,
}

with test_tabs

const dial = css(".dial svg")

fn told_of(tab: BrowserTab, star: Star) -> Text? {
  wait(50ms)
  tab.attribute("The {star.name} sun", "aria-valuetext")
}

test "dragging a sun across the dial swings its shadows, and the arrow keys nudge it" {
  set_time_limit(4m)
  tab = open_world()
  tab.click("Pause")
  above_a_tower = vec2(-50, -22)
  expect look_of(color_of(tab, above_a_tower)) == :sunlit

  // The red sun goes from the west to the south, at 30 degrees up.
  tab.point_at(dial, -35.0, -15.0)
  tab.pointer_down()
  tab.point_at(dial, 0.0, 32.0)
  tab.pointer_up()
  expect told_of(tab, :red) == "bearing 180°, 30° high"
  expect look_of(color_of(tab, above_a_tower)) == :blue

  tab.press_in("The red sun", "right")
  tab.press_in("The red sun", "up")
  expect told_of(tab, :red) == "bearing 185°, 35° high"
}

test "a right click on the dial moves no sun" {
  set_time_limit(4m)
  tab = open_paused()
  before = Star.all.map(star => told_of(tab, star))
  tab.right_click(dial)
  expect Star.all.map(star => told_of(tab, star)) == before
}

test "a second finger on the dial doesn't take over the first one's drag" {
  set_time_limit(4m)
  tab = open_paused()
  tab.finger_down(dial, -35.0, -15.0)
  tab.finger_down(dial, 10.0, -35.0, finger: 2)
  tab.finger_move(dial, 0.0, 32.0)
  expect told_of(tab, :red) == "bearing 180°, 30° high"
}

test "each finger moves the sun that it took and no other, whichever lands or lifts first" {
  set_time_limit(4m)
  tab = open_paused()

  // Finger 1 takes the red sun to the south, and finger 2 takes the blue one to the east.
  paths = [((-35.0, -15.0), (0.0, 32.0)), ((10.0, -35.0), (32.0, 0.0))]
  (lands_first, lifts_first) = (each(0, 1), each(0, 1))
  for k in [lands_first, 1 - lands_first] {
    (x, y) = paths[k].0
    tab.finger_down(dial, x, y, finger: k + 1)
  }

  // A third finds its sun taken.
  tab.finger_down(dial, -30.0, -10.0, finger: 3)
  for k in [lifts_first, 1 - lifts_first] {
    (x, y) = paths[k].1
    tab.finger_move(dial, x, y, finger: k + 1)
    tab.finger_up(finger: k + 1)
  }

  tab.finger_move(dial, -20.0, 20.0, finger: 3)
  expect told_of(tab, :red) == "bearing 180°, 30° high"
  expect told_of(tab, :blue) == "bearing 90°, 30° high"
}

test "on a phone or a tablet the dial hides no corner, and a finger can build there and drag the suns" {
  set_time_limit(8m)
  (width, height) = each((390, 800), (800, 390), (800, 1280))
  tab = open_phone(width, height)
  tab.click("Pause")

  (framing, origin) = (framing_of(tab), tab.bounding_box(canvas))
  corner = if width < height { vec2(42, 68) } else { vec2(68, 42) }
  ((left, top), (right, bottom)) = (pixel_of(corner * -1, framing), pixel_of(corner, framing))
  plain = BoundingBox {
    x: origin.x + left,
    y: origin.y + top,
    width: right - left,
    height: bottom - top,
  }

  expect not tab.bounding_box(css(".dial")).overlaps(plain)

  (foot, summit) = (corner - 8, corner - vec2(8, 14.5))
  expect not is_stone(color_of(tab, summit, framing))
  finger_tap_at(tab, foot, framing)
  skip_time(tab, 3)
  expect is_stone(color_of(tab, summit, framing))

  tab.set_gpu_drawing(false)
  for (from, to) in [((-35.0, -15.0), (0.0, 32.0)), ((10.0, -35.0), (32.0, 0.0))] {
    tab.finger_down(dial, from.0, from.1)
    tab.finger_move(dial, to.0, to.1)
    tab.finger_up()
  }

  expect told_of(tab, :red) == "bearing 180°, 30° high"
  expect told_of(tab, :blue) == "bearing 90°, 30° high"
}

test "in a window of any shape, all of the dial is in view, finger-sized and clear of the world" {
  set_time_limit(32m)
  tab = if each(false, true) { open_phone() } else { open_paused() }
  tab.set_gpu_drawing(false)
  for short in [260, 319, 320, 360, 384, 385, 430, 520, 568, 640, 641, 800] {
    for long in [568, 641, 800, 932, 1280, 2000] {
      for (width, height) in [(long, short), (max(short, 320), long)] {
        tab.resize(width, height)
        wait(20ms)
        box = tab.bounding_box(css(".dial"))
        expect not box.overlaps(tab.bounding_box(canvas))
        expect is_in_window(box, width, height)
        expect tab.bounding_box(dial).width >= 88.0
        for part in tab.bounding_boxes(css("h1, .time, .census, .herd, .controls button, .hint")) {
          expect not box.overlaps(part)
        }
      }
    }
  }
}
