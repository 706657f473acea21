// Many days on each plain, left alone and with a viewer who builds toward the blooms.
import shading { Vec2, direction }
import ../diary { Entry }
import ../grazers/grazer { Grazer }
import ../helpers/taps { tap_at }
import ../land/blooms
import ../land/shade { Shadow }
import ../land/sky { Star, Sun }
import ../land/towers { Tower, radius_for }
import ../rules/belly
import ../rules/headcount { population }
import ../rules/ticks
import ../world { World, with_suns_turned }
import ./viewer { Viewer, usual_height }

fn is_worth_shading(viewer: Viewer, bloom: Vec2) -> Bool {
  pasture = viewer.world.pasture
  plots = pasture.layout.plots_within(bloom, blooms.radius)
  plots.sum(plot => Int(pasture.plots[plot].petals)) > belly.full
}

// Whether a tower, once it has risen, will hide a sun from about the middle of a bloom.
fn is_shading(tower: Tower, sun: Sun, bloom: Vec2) -> Bool {
  Shadow.cast(sun, tower.at, radius_for(tower.goal), tower.goal).depth(bloom) > -1
}

// Makes at most one tap. It sinks a tower of its own that no longer shades a bloom, or raises one
// between a bloom and a sun. It leaves the first nine towers and the suns alone.
fn tend(edit viewer: Viewer) {
  wanted = viewer.world.pasture.blooms.filter(bloom => is_worth_shading(viewer, bloom))
  needs = wanted.flat_map(bloom => Star.all.map(star => (viewer.world.sky.sun(star), bloom)))
  standing = viewer.world.plain.towers.filter(tower => tower.goal > 0)
  for tower in standing {
    if tower.id >= 9 and not needs.any(((sun, bloom)) => is_shading(tower, sun, bloom)) {
      return tap_at(edit viewer, tower.at)
    }
  }

  for (sun, bloom) in needs {
    if standing.any(tower => is_shading(tower, sun, bloom)) { continue }
    for paces in [F32(12), 16, 20, 25, 30, 8] {
      // It builds a little ahead of the sun, so that the shadow sweeps right across.
      place = bloom + direction(sun.bearing + 3 / paces) * paces
      var trial = copy viewer.world.plain
      if viewer.target_at(place) is not :grazer(_, _)
          and trial.raise(place, usual_height) is not none {
        return tap_at(edit viewer, place)
      }
    }
  }
}

// The diary's rows for the second to the sixth dusk. A builder taps at most once in two seconds.
fn six_days(is_tall: Bool, suns_turned: F32, builds: Bool) -> List<Entry> {
  var viewer = Viewer(if is_tall { 0.5 } else { 1.6 })
  if suns_turned > 0 {
    for star in Star.all { viewer.handle(:nudge_sun(star, suns_turned, 0)) }
  }

  while viewer.world.diary.entries.size < 6 {
    if builds and viewer.world.sky.tick % (2 * ticks.per_second) == 0 { tend(edit viewer) }
    viewer.step()
    census = viewer.world.herds.census()
    expect census.above + census.below == 45
  }

  viewer.world.diary.entries[1..]
}

// The builder's luck depends on the sky, so its lift is averaged over the page's own and three
// more.
test "herds left alone go hungry but seldom burrow, and building toward the blooms feeds them" {
  set_time_limit(30m)
  is_tall = each(false, true)
  var lift = 0
  for turn in [F32(0), 1, 2, 3] {
    (alone, helped) = (six_days(is_tall, turn, false), six_days(is_tall, turn, true))
    expect 5 * 20 <= alone.sum(row => row.belly) <= 5 * 50
    for rows in [alone, helped] { expect rows.sum(row => row.burrowings) <= 5 * 5 }
    lift += helped.sum(row => row.belly) - alone.sum(row => row.belly)
  }

  expect lift >= 4 * 5 * 15
}

const long_spell = 10 * ticks.per_second

// How the grazers spent some days. `above` counts each one's ticks of daylight above ground, and
// the next three count some of those: grazing in a long spell, dashing, and nearest to one of its
// herd.
data Habits {
  above: Int = 0,
  looping: Int = 0,
  dashing: Int = 0,
  with_kin: Int = 0,
  burrowings: Int = 0,
}

fn nearest_other(world: World, grazer: Grazer) -> Grazer? {
  world.herds.grazers.min_by(other => {
    (other.id == grazer.id or other.body.is_burrowed, (other.gait.at - grazer.gait.at).length())
  })
}

// Leaves the world alone until this day's dusk.
fn habits_until(edit world: World, last_day: Int) -> Habits {
  var habits = Habits {}, spells = List.filled(population, 0)
  while world.diary.entries.last()?.day != last_day {
    is_night = world.sky.is_night()
    world.step()
    if world.sky.is_night() and not is_night { habits.burrowings += world.herds.census().below }
    for k, grazer in world.herds.grazers {
      spells[k] = if grazer.is_grazing() and not is_night { spells[k] + 1 } else { 0 }
      if is_night or grazer.body.is_burrowed { continue }
      habits.above += 1

      // A spell counts from its start, once it has turned out to be long.
      if spells[k] == long_spell { habits.looping += long_spell }
      if spells[k] > long_spell { habits.looping += 1 }
      if grazer.mind.plan is :dashing(_, _) { habits.dashing += 1 }
      if nearest_other(world, grazer)?.herd == grazer.herd { habits.with_kin += 1 }
    }
  }

  habits
}

// The first sky is the page's own. The others take the herds over other ground, and to other
// blooms.
test "left alone for twelve days, the herds keep together, crop loops and seldom burrow" {
  set_time_limit(20m)
  var world = with_suns_turned(each(false, true), F32(each(0..6)))
  _ = habits_until(edit world, 1)
  for (days, last_day) in [(5, 6), (6, 12)] {
    habits = habits_until(edit world, last_day)
    expect habits.looping * 100 >= habits.above * 50
    expect habits.dashing * 100 <= habits.above * 20
    expect habits.with_kin * 100 >= habits.above * 65
    expect habits.burrowings <= days * 5
  }
}
