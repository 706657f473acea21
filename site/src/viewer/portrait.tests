import ../helpers/taps { tap_at }
import ../helpers/time { dusk, watch_for, watch_until }
import ./viewer { Viewer }

fn portrait_for(viewer: Viewer) -> Portrait {
  Portrait.of(viewer.followed() else panic("the test follows one"))
}

test "a grazer with no shade is said to wait underground, and to come out at night" {
  var viewer = Viewer(1.6)
  for tower in copy viewer.world.plain.towers { tap_at(edit viewer, tower.at) }
  expect viewer.world.plain.towers.all(tower => tower.goal == 0)
  viewer.handle(:follow_next)
  watch_for(edit viewer, 20)
  expect portrait_for(viewer).thought == "Overheated, and waiting underground for the night."
  expect portrait_for(viewer).heat_percent == 100

  watch_until(edit viewer, dusk(1) + 2 * ticks.per_second)
  expect portrait_for(viewer).thought == "Out with the herd in the cool of the night."
}
