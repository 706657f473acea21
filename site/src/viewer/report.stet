// What the page says about the world, in words and figures.
import ../diary { Entry }
import ../grazers/herds { Census }
import ../land/sky { Sky, Star, Sun, daylight_ticks, day_ticks }
import ../rules/headcount { herd_count }
import ../rules/ticks
import ./bloom_move { BloomMove }
import ./portrait { Portrait }
import ./viewer { Viewer }

// `bellies` has each herd's mean, in percent.
pub data Report {
  census: Census,
  bellies: List<Int>,
  time: Text,
  lesson: Text,
  is_night: Bool,
  suns: [Sun; 2],
  followed: Portrait?,
  can_move_bloom: Bool,
  bloom_move: BloomMove,
  diary: List<Entry>,
}

pub fn Report.sun(self, star: Star) -> Sun { @suns[Int(star)] }

pub fn Report.of(viewer: Viewer) -> Report {
  world = viewer.world
  turn = viewer.lens.turn()
  lead = world.herds.mean_lead()
  Report {
    census: world.herds.census(),
    bellies: List.filled_by(herd_count, herd => world.herds.mean_belly(herd: herd)),
    time: time_of(world.sky),
    lesson: "They leave a closing refuge about {ticks.seconds(lead).to_fixed(1)} s early.",
    is_night: world.sky.is_night(),
    suns: [turn.sun(world.sky.sun(:red)), turn.sun(world.sky.sun(:blue))],
    followed: viewer.followed().map(grazer => Portrait.of(grazer)),
    can_move_bloom: world.can_move_bloom(),
    bloom_move: viewer.bloom_move(),
    diary: world.diary.entries,
  }
}

fn time_of(sky: Sky) -> Text {
  if sky.is_night() {
    "Night {sky.day()} · dawn in {clock(day_ticks - sky.since_dawn())}"
  } else {
    "Day {sky.day()} · night in {clock(daylight_ticks - sky.since_dawn())}"
  }
}

fn clock(ticks_left: Int) -> Text {
  seconds = ticks_left.ceil_div(ticks.per_second)
  "{seconds / 60}:{(seconds % 60).zero_pad(2)}"
}

expect time_of(Sky(0)) == "Day 1 · night in 2:05"
expect time_of(Sky(daylight_ticks - 1)) == "Day 1 · night in 0:01"
expect time_of(Sky(day_ticks + daylight_ticks)) == "Night 2 · dawn in 0:30"
