// Letting time pass, in a world or for a viewer who's watching one.
import ../land/sky { day_ticks, daylight_ticks }
import ../rules/ticks
import ../viewer/viewer { Pace, Viewer }
import ../world { World }

// The first tick of a day, and the first of its night. Days are counted from 1.
pub fn dawn(day: Int) -> Int { (day - 1) * day_ticks }

pub fn dusk(day: Int) -> Int { dawn(day) + daylight_ticks }

pub fn run_until(edit world: World, tick: Int) {
  while world.sky.tick < tick { world.step() }
}

pub fn run_for(edit world: World, seconds: Int) {
  run_until(edit world, world.sky.tick + seconds * ticks.per_second)
}

pub fn watch_until(edit viewer: Viewer, tick: Int) {
  while viewer.world.sky.tick < tick { viewer.step() }
}

// These seconds are the viewer's, so they pass in a pause too.
pub fn watch_for(edit viewer: Viewer, seconds: Int, pace: Pace = :usual) {
  for _ in 0..seconds * ticks.per_second { viewer.step(pace) }
}
