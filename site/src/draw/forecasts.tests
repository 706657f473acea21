import test_tabs
import ../helpers/pixels { Framing, color_of, dimmest, is_in_plain_view, usual_canvas }
import ../helpers/tabs { click_at, open_world, skip_time, world_on_page }
import ../helpers/taps { tap_at, uv_of }
import ../helpers/time { watch_for }
import ../viewer/viewer { Viewer, viewer_of }

with test_tabs

// The view glides after a followed grazer, so here the test goes by its own viewer's lens.
fn framing_through(viewer: Viewer) -> Framing {
  Framing {
    middle: uv_of(viewer, Vec2.zero()) * usual_canvas,
    pixels_per_pace: usual_canvas.y / viewer.lens.camera().size.y,
  }
}

fn middle_of_longest(corners: [Vec2]) -> Vec2 {
  sides = List.filled_by(corners.size - 1, k => (corners[k], corners[k + 1]))
  (from, to) = sides.max_by(((from, to)) => (to - from).length()) else panic("it has sides")
  from.mix(to, 0.5)
}

test "a grazer that's followed is pointed out, with its forecast" {
  set_time_limit(4m)
  var viewer = viewer_of(world_on_page())
  tab = open_world()
  tab.click("Pause")
  click_at(tab, viewer.world.herds.grazers[9].gait.at)
  tap_at(edit viewer, copy viewer.world.herds.grazers[9].gait.at)
  skip_time(tab, 3)
  watch_for(edit viewer, 3, pace: :paused)

  grazer = viewer.followed() else panic("it was clicked")
  goal = grazer.mind.goal() else panic("it's in a refuge")
  framing = framing_through(viewer)
  arrow = color_of(tab, grazer.gait.at - vec2(0, 3), framing)
  timer = color_of(tab, goal.center_in(0) + vec2(1, 0), framing)
  edge = color_of(tab, middle_of_longest(refuges.corners_within(goal.watch.latest)), framing)
  expect dimmest(arrow) > 240
  expect timer.g > 240 and timer.r < 150
  expect edge.r > 220 and edge.g > 210

  // It has a white halo, and the crowd around it is dimmed.
  halo = color_of(tab, grazer.gait.at + vec2(1.3, -0.5), framing)
  expect dimmest(halo) > 200
  expect color_of(tab, grazer.gait.at - vec2(0, 1.1), framing).g > 220
  for other in viewer.world.herds.grazers {
    if other.herd == grazer.herd
        and other.id != grazer.id
        and is_in_plain_view(viewer.world, other) {
      expect color_of(tab, other.gait.at - vec2(0, 0.4), framing).g < 190
    }
  }
}
