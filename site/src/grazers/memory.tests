import shading { vec2 }
import ../helpers/places { eleven_more_towers }
import ../helpers/taps { tap_at }
import ../helpers/time { watch_for }
import ../land/pasture { plot_under }
import ../land/refuges { Morsel }
import ../land/shade { Shade }
import ../land/sky { Sky, Sun, daylight_ticks }
import ../land/towers { Plain }
import ../rules/watch { Mark, Span, axis_count }
import ../viewer/viewer { Viewer }
import ../world { World }

// A round refuge.
pub fn disc(id: Int, center: Vec2, radius: F32) -> Refuge {
  var outline = [Span { low: 0, high: 0 }; axis_count]
  for k in 0..axis_count {
    middle = center.dot(refuges.axis(k))
    outline[k] = Span { low: mark(middle - radius), high: mark(middle + radius) }
  }

  (area, corners) = (radius * radius * 3.14, refuges.corners_within(outline))
  Refuge { id: RefugeId { red: id, blue: id }, center, area, corners, outline }
}

pub fn with_food(refuge: Refuge, at: Vec2, crumbs: Int) -> Refuge {
  Refuge { ..refuge, food: refuge.food + [Morsel { at, crumbs }] }
}

fn mark(paces: F32) -> Mark { (paces * 100).round().to_int_clamped(-100_000, 100_000) }

fn after_glances(seen: [Refuge]) -> Sighting {
  var memory = Memory()
  for refuge in seen { memory.glance(Vec2.zero(), [refuge]) }
  memory.sightings[0]
}

test "a refuge is expected to go on drifting as it was seen to" {
  seen = after_glances([disc(0, vec2(10, 0), 4), disc(0, vec2(10, 0.5), 4)])
  expect seen.center_in(2) == vec2(10, 4.5) and seen.lasts() == ticks.horizon
  expect seen.distance_to(vec2(16, 0.5)).is_near(2, 0.01) and seen.distance_to(vec2(9, 1)) < 0
}

test "a shrinking refuge's time runs down between glances" {
  var memory = Memory()
  memory.glance(Vec2.zero(), [disc(0, vec2(10, 0), 4.25)])
  memory.glance(Vec2.zero(), [disc(0, vec2(10, 0), 4)])
  for _ in 0..10 { memory.step() }
  expect memory.sightings[0].lasts() == 13 * glance_ticks - 10
}

test "a refuge is expected to have drifted on since the last glance" {
  var memory = Memory()
  for y in [F32(0), F32(1)] { memory.glance(Vec2.zero(), [disc(0, vec2(10, y), 4)]) }
  for _ in 0..6 { memory.step() }
  expect (memory.sightings[0].center_in(0.5) - vec2(10, 3.4)).length() < 0.001
}

test "a refuge that moves faster than a trot isn't expected to be of use for long" {
  // At 12 paces a second it gains 6.5 on a grazer, so its half-width of 3.54 takes 0.545 s.
  expect after_glances([disc(0, vec2(10, 0), 4), disc(0, vec2(13, 0), 4)]).lasts() == 33
  expect after_glances([disc(0, vec2(10, 0), 4), disc(0, vec2(11.375, 0), 4)]).lasts()
    == ticks.horizon
}

test "what happened out of sight tells a grazer nothing" {
  seen = after_glances([disc(0, vec2(58.5, 0), 8), disc(0, vec2(57.5, 0), 4)])
  expect seen.is_new and seen.drift == Vec2.zero() and seen.lasts() == ticks.horizon
}

test "among many refuges, a grazer keeps track of all that are in sight, nearest first" {
  var memory = Memory()
  memory.glance(Vec2.zero(), List.filled_by(140, k => disc(k, vec2(F32(140 - k) / 2, 0), 4)))
  expect memory.sightings.map(seen => seen.id.red) == List.filled_by(116, k => 139 - k)
}

test "one refuge's movement isn't taken for another's" {
  seen = after_glances([disc(0, vec2(10, 0), 8), disc(1, vec2(11, 0), 4)])
  expect seen.is_new and seen.lasts() == ticks.horizon
}

test "under any suns, a place that a grazer takes to be in a refuge is hidden from both" (
  tick: u16,
  turn: u8,
) {
  var sky = Sky(tick % daylight_ticks), memory = Memory()
  sky.place(:blue, Sun { ..sky.sun(:blue), bearing: F32(turn) / 40 })
  plain = Plain.settled(false)
  shade = Shade.of(sky, plain.towers)
  memory.glance(Vec2.zero(), refuges.survey(shade, plain))
  for seen in memory.sightings {
    expect seen.distance_to(seen.center) < 0
    for k in 0..21 * 21 {
      place = seen.center + vec2(F32(k % 21 - 10), F32(k / 21 - 10))
      if seen.distance_to(place) < -0.01 { expect shade.suns_on(place) == 0 }
    }
  }
}

test "a grazer knows only of the food that was in sight at its last glance" {
  far = disc(0, vec2(55, 0), 8)
  (before, after) = (with_food(far, vec2(50, 0), 900), with_food(far, vec2(58, 0), 30))
  expect after_glances([before, with_food(after, vec2(59, 0), 500)]).food == 30
}

// Takes a step in which the grazers glance around, and checks what each then knows.
fn expect_full_glance(edit world: World) {
  before = copy world.herds.grazers
  found = refuges.survey_with_food(world.shade(), world.plain, world.pasture)
  blooming = found.filter(
    refuge => refuge.food.any(morsel => plot_under(world.pasture, morsel.at).petals > 0)
  )

  world.step()
  for k, grazer in world.herds.grazers {
    if grazer.body.is_burrowed { continue }
    (from, memory) = (before[k].gait.at, grazer.mind.memory)
    expect memory.sightings.all(seen => (seen.center - from).length() <= 58)
    for refuge in blooming {
      expect (memory.find(refuge.id) is not none) == ((refuge.center - from).length() <= 58)
    }
  }
}

test "among twenty towers, each grazer knows of every refuge with petals that's in its sight" {
  set_time_limit(20m)
  var viewer = Viewer(1.6)
  for (x, y) in eleven_more_towers { tap_at(edit viewer, vec2(x, y)) }
  watch_for(edit viewer, 15, pace: :paused)
  var world = copy viewer.world
  expect world.plain.towers.size == 20

  while world.diary.entries.size < 6 {
    if world.sky.is_night() or world.sky.tick % glance_ticks != 0 {
      world.step()
    } else {
      expect_full_glance(edit world)
    }
  }
}
