import shading { Vec2, vec2 }
import ./grazers/gait { Gait }
import ./grazers/grazer { grazing_at }
import ./grazers/herds { put, unlearn_all }
import ./helpers/places { clearing, far_bloom }
import ./helpers/time { dawn, dusk, run_for, run_until }
import ./land/pasture { full_lichen, plot_under }
import ./land/sky { Star, Sun, day_ticks, daylight_ticks }
import ./rules/belly { one_percent }
import ./rules/headcount { population }
import ./viewer/portrait { Portrait }

pub fn put_grazer(edit world: World, grazer: Grazer) { put(edit world.herds, grazer) }

// Takes all the food within this many paces of a place.
pub fn strip_bare(edit world: World, at: Vec2, radius: F32) {
  for plot in world.pasture.layout.plots_within(at, radius) {
    _ = world.pasture.give(world.pasture.layout.middle_of(plot), belly.full, [])
  }
}

// Eats a bloom's petals, until each of its plots has no more than `crumbs` gives for its number.
pub fn eat_down_to(edit world: World, bloom: Vec2, crumbs: fn(Int) -> Int) {
  for k, plot in world.pasture.layout.plots_within(bloom, blooms.radius) {
    surplus = max(world.pasture.plots[plot].petals - crumbs(k), 0)
    _ = world.pasture.give(world.pasture.layout.middle_of(plot), surplus, [])
  }
}

// A new world, with both suns this many radians further round than the page has them.
pub fn with_suns_turned(is_tall: Bool, turn: F32) -> World {
  var world = World(is_tall)
  for star in Star.all {
    Sun { bearing, height } = world.sky.sun(star)
    if turn > 0 {
      world.sky.place(star, Sun { bearing: bearing + turn, height })
    }
  }

  world
}

fn sink_all(edit world: World) {
  for id in world.plain.towers.map(tower => tower.id) { world.plain.sink(id) }
}

fn forecasts(world: World) -> List<Int> {
  world.herds.grazers.flat_map(
    grazer => grazer.mind.memory.sightings.map(seen => Int(seen.lasts()))
  )
}

test "the herds get through a day by dashing between refuges" (is_tall: Bool) {
  set_time_limit(2m)
  var world = World(is_tall), dashes = 0
  while not world.sky.is_night() {
    was_dashing = world.herds.grazers.map(grazer => grazer.mind.plan is :dashing(_, _))
    world.step()
    for k, grazer in world.herds.grazers {
      if grazer.mind.plan is :dashing(_, _) and not was_dashing[k] { dashes += 1 }
    }
  }

  expect dashes > 3 * population
  expect world.herds.census().above > population / 2
}

test "lines are cropped only where both suns are hidden, and nobody walks through stone" {
  set_time_limit(2m)
  var world = World(false)
  while not world.sky.is_night() {
    (shade, tick) = (world.shade(), u32(world.sky.tick))
    neighbors = world.herds.neighbors(world.sky)
    world.step()
    for stroke in reverse world.figures.strokes {
      if stroke.tick != tick { break }
      for star in Star.all {
        expect shade.hides(star, stroke.to)
          or neighbors.any(
            other => other.shadow(star).depth(stroke.to) >= 0
              and other.is_sunward_of(stroke.to, star)
          )
      }
    }

    for grazer in world.herds.grazers {
      expect world.plain.towers.all(tower => (tower.at - grazer.gait.at).length() > tower.radius())
    }
  }

  expect world.figures.strokes.size > 5000
}

// Adds up every grazer's heat at every tick of eight days. One unlucky burrowing can outweigh
// a day's learning, so a shorter run says little.
fn suffering(is_tall: Bool, suns_turned: F32, can_learn: Bool) -> Int {
  var world = with_suns_turned(is_tall, suns_turned), total = 0
  for _ in 0..8 * day_ticks {
    world.step()
    if not can_learn { unlearn_all(edit world.herds) }
    total += world.herds.grazers.sum(grazer => Int(grazer.body.heat))
  }

  total
}

// Both plains, under six skies that are each turned a radian further. With no nudge, the first is
// the page's own.
fn suffering_under_six_skies(nudge: F32, can_learn: Bool) -> Int {
  [F32(0), 1, 2, 3, 4, 5].sum(
    turn => suffering(false, turn + nudge, can_learn) + suffering(true, turn + nudge, can_learn)
  )
}

// This passes partly by luck, since a herd's fortune with the blooms can outweigh what it has
// learned, and any change to the grazers or the land draws that luck afresh. Learning saves 13% of
// the heat here, but from 8% to 22% with nudges of up to 0.007, and one of those eight fails.
//
// If it fails, first run the steady courses in grazers/grazer.tests. Luck has little part in those,
// so a failure there is a bug. Then try nudges of 0.001 to 0.007, at two minutes each:
//
//     stet test --optimized site/src/world.tests --only "herds that learn"
//
// If most of them pass, it was bad luck. If half or more fail, learning has got worse.
test "herds that learn when to leave stay cooler than herds that don't" {
  set_time_limit(20m)
  nudge: F32 = 0
  expect suffering_under_six_skies(nudge, true) < suffering_under_six_skies(nudge, false) * 9 / 10
}

test "with no towers every grazer burrows, stays put until night, and then comes up" {
  var world = World(false)
  sink_all(edit world)
  run_for(edit world, 20)
  expect world.herds.census() == herds.Census { above: 0, below: 45 }

  burrows = world.herds.grazers.map(grazer => grazer.gait.at)
  run_until(edit world, dusk(1))
  expect world.herds.census().above == 0
  expect world.herds.grazers.map(grazer => grazer.gait.at) == burrows

  world.step()
  expect world.herds.census() == herds.Census { above: 45, below: 0 }
  expect world.herds.grazers.map(grazer => grazer.gait.at) == burrows
}

test "a grazer whose burrow has had a tower raised on it comes up beside the stone" {
  var world = World(false)
  sink_all(edit world)
  run_for(edit world, 20)
  burrow = copy world.herds.grazers[0].gait.at
  expect world.plain.raise(burrow, 16) is not none
  run_until(edit world, dusk(1))
  world.step()
  expect (world.herds.grazers[0].gait.at - burrow).length() > world.plain.towers[0].radius()
}

test "wherever towers rise, on a burrow or under a grazer, none is ever above ground inside one" (
  towers: [(u8, i8, i8); 4],
  seconds_bare: u8,
) {
  var world = World(false)
  world.sky = Sky(daylight_ticks - 12 * ticks.per_second)
  sink_all(edit world)
  run_for(edit world, 2 + seconds_bare % 8)
  for (id, x, y) in towers {
    near = world.herds.grazers[id % population].gait.at + vec2(F32(x), F32(y)) / 32
    _ = world.plain.raise(near, 16)
  }

  while world.sky.tick < daylight_ticks + 10 {
    world.step()
    for grazer in world.herds.neighbors(world.sky) {
      expect world.plain.towers.all(tower => (tower.at - grazer.at).length() > tower.radius())
    }
  }
}

test "at night each herd crops a rosette in a clearing of its own" {
  var world = World(false)
  world.sky = Sky(daylight_ticks)
  run_for(edit world, 10)
  since = u32(world.sky.tick)
  run_for(edit world, 17)

  rosettes = world.parade?.rosettes else panic("it's night")
  for herd, rosette in rosettes {
    strokes =
      world.figures.strokes.filter(stroke => stroke.tick >= since and Int(stroke.herd) == herd)
    expect strokes.size > 300
    expect strokes.all(stroke => (stroke.to - rosette.center).length() < rosette.radius + 1.5)
    for other in rosettes[..herd] {
      expect (other.center - rosette.center).length() > other.radius + rosette.radius
    }
  }
}

test "grazers that have seen no shadow move expect no refuge to end" {
  var moving = World(false)
  while not forecasts(moving).any(lasts => 0 < lasts < ticks.horizon / 2) {
    run_for(edit moving, 1)
  }

  var still = copy moving

  // The same sky that's closing some refuges is shown to these herds twice, without moving.
  for _ in 0..2 { still.herds.step(moving.scene()) }
  expect forecasts(still).has(ticks.horizon)
  expect forecasts(still).all(lasts => lasts == 0 or lasts == ticks.horizon)
}

test "moving a sun changes no forecast until the grazers have next glanced around" {
  var moved = World(false)
  run_for(edit moved, 1)
  moved.step()
  var untouched = copy moved
  moved.sky.place(:red, Sun { bearing: moved.sky.sun(:red).bearing + 0.05, height: 0.5 })
  for _ in 1..glance_ticks {
    moved.step()
    untouched.step()
    expect forecasts(moved) == forecasts(untouched)
  }

  moved.step()
  untouched.step()
  expect forecasts(moved) != forecasts(untouched)
}

test "each belly starts at 60%" (is_tall: Bool) {
  expect World(is_tall).herds.grazers.all(grazer => grazer.belly == belly.full * 6 / 10)
}

test "a belly holds still in a burrow and all night, and the rosettes cost the ground nothing" {
  var world = World(false)
  world.sky = Sky(daylight_ticks - 30 * ticks.per_second)
  sink_all(edit world)
  while not world.herds.grazers[0].body.is_burrowed { world.step() }
  burrowed = Grazer { ..world.herds.grazers[0], belly: 35 * one_percent }
  put(edit world.herds, burrowed)
  run_until(edit world, dusk(1))
  world.step()
  expect world.herds.census().below == 0 and world.herds.grazers[0].belly == 35 * one_percent

  world.pasture = Pasture(world.plain.extent)
  run_until(edit world, dawn(2))
  expect world.figures.strokes.count(stroke => stroke.tick > daylight_ticks and stroke.herd == 0)
    > 300
  expect world.herds.grazers[0].belly == 35 * one_percent
  expect world.pasture.plots.all(plot => plot.lichen == full_lichen)
}

test "the page opens with three blooms, each of which would fill nine bellies" (is_tall: Bool) {
  pasture = World(is_tall).pasture
  expect pasture.blooms.size == 3 and pasture.petals_left() == 27 * belly.full
}

// Sets a hungry grazer down on each plot of a bloom until it gets no more, and returns its gains.
fn strip_bloom(edit world: World, bloom: Vec2) -> List<Int> {
  scene = world.scene()
  var gains = List<Int>()
  for plot in world.pasture.layout.plots_within(bloom, blooms.radius) {
    var grazer = Grazer { ..grazing_at(0, Vec2.zero()), belly: 0 }
    grazer.gait.at = world.pasture.layout.middle_of(plot)
    for _ in 0..belly.full / belly.mouthful { grazer.eat(edit world.pasture, scene) }
    gains.push(grazer.belly)
  }

  gains
}

test "a tower on half of a bloom keeps that half until it sinks, and dusk and dawn renew them all" {
  // With the herds underground, only the test eats.
  var world = World(false)
  sink_all(edit world)
  run_for(edit world, 20)
  world.pasture = Pasture(world.plain.extent)
  (bloom, whole_plot) = (vec2(10, 10), 9 * belly.full / 32 + full_lichen)
  for at in [bloom, vec2(-30, 0)] { world.pasture.open_bloom(at, blooms.food) }

  tower = world.plain.raise(bloom + vec2(4, 0), 24) else panic("there's room")
  run_for(edit world, 5)
  in_the_open = strip_bloom(edit world, bloom)
  expect in_the_open.count(gain => gain == whole_plot) == 16
  expect in_the_open.count(gain => gain == 0) == 16

  world.plain.sink(tower)
  run_for(edit world, 5)
  expect strip_bloom(edit world, bloom)
    == in_the_open.map(gain => if gain == 0 { whole_plot } else { 5 * ticks.per_second })

  run_until(edit world, dusk(1) - 1)
  expect world.pasture.petals_left() == blooms.food
  world.step()
  while world.sky.is_night() {
    expect world.pasture.blooms.is_empty() and world.pasture.petals_left() == 0
    world.step()
  }

  expect world.diary.entries.map(entry => entry.eaten) == [some(50)]
  expect world.pasture.blooms.size == 3 and world.pasture.petals_left() == 3 * blooms.food
}

test "in each tick of a day, each plot loses just what the bellies on it gain" {
  set_time_limit(2m)
  var world = World(false)
  while world.sky.tick < daylight_ticks - 1 {
    var due = world.pasture.plots.map(plot => min(plot.lichen + 1, full_lichen) + plot.petals)
    before = copy world.herds.grazers
    world.step()
    for k, grazer in world.herds.grazers {
      used = if before[k].body.is_burrowed {
        0
      } else {
        min(belly.burn(before[k].belly), before[k].belly)
      }

      (column, row) = ((grazer.gait.at.x / 2 + 34).floor(), (grazer.gait.at.y / 2 + 21).floor())
      due[(row * 68 + column).to_int_clamped()] -= grazer.belly + used - before[k].belly
    }

    expect world.pasture.plots.map(plot => plot.lichen + plot.petals) == due
  }

  expect world.pasture.plots.count(plot => plot.lichen < full_lichen / 3) > 200
}

test "there's one move a day, by daylight, and neither a refusal nor an unused day changes that" {
  set_time_limit(2m)
  var world = World(false)
  run_until(edit world, dusk(1))
  expect not world.can_move_bloom() and not world.move_bloom(far_bloom, clearing)

  for day in [2, 3] {
    run_until(edit world, dawn(day))
    at_dawn = copy world
    expect world.pasture.blooms.size == 3 and world.pasture.petals_left() == 3 * blooms.food
    first = at_dawn.pasture.blooms[0]
    expect not world.move_bloom(first, vec2(22, 4)) and world == at_dawn
    expect world.move_bloom(first, clearing)

    // There's room just where it has come from.
    moved = copy world.pasture.blooms[2]
    while not world.sky.is_night() {
      expect not world.move_bloom(moved, first)
      world.step()
    }

    expect world.pasture.blooms.is_empty() and world.pasture.petals_left() == 0
  }
}

test "moving a bloom that has been grazed doesn't refill it, or change what the diary says was eaten" {
  var world = World(false)
  run_until(edit world, dusk(1) - 1)
  grazed = copy world.pasture.blooms.first_where(
    bloom => plot_under(world.pasture, bloom).petals == 0
  ) else panic("the herds pass over a bloom")
  var moved = copy world
  expect moved.move_bloom(grazed, vec2(-60, -34))
  expect moved.pasture.petals_left() == world.pasture.petals_left()

  world.step()
  moved.step()
  expect moved.diary == world.diary
}

// One grazer lives on the world's plain for a while, under suns that have stopped.
fn live_alone(edit grazer: Grazer, edit world: World, duration: Int) {
  for _ in 0..duration {
    scene = Scene { ..world.scene(), neighbors: [] }
    grazer.step(
      if grazer.age % glance_ticks == 0 { scene } else { Scene { ..scene, refuges: none } }
    )
    grazer.eat(edit world.pasture, scene)
  }
}

test "a hungry grazer dashes to a bloom that's moved into a bare refuge nearby, and its belly rises" {
  var world = World(false)
  strip_bare(edit world, Vec2.zero(), 100)
  world.pasture.wither()
  world.pasture.open_bloom(far_bloom, blooms.food)

  // The nearest refuge to its own is 14 paces away.
  (home, nearby) = (vec2(38, -1), vec2(34, 12))
  var grazer = Grazer { id: 0, herd: 0, gait: Gait { at: home }, belly: 30 * one_percent }
  live_alone(edit grazer, edit world, 2 * ticks.per_second)
  expect Portrait.of(grazer).thought == "Grazing. This shade should last a good while."
  expect grazer.mind.goal()?.food == 0 and (grazer.gait.at - home).length() < 5

  expect world.move_bloom(far_bloom, nearby)
  live_alone(edit grazer, edit world, 2 * glance_ticks)
  expect Portrait.of(grazer).thought == "Dashing for food, in shade that should last a good while."

  live_alone(edit grazer, edit world, 8 * ticks.per_second)
  expect (grazer.gait.at - nearby).length() < 6 and grazer.belly > 50 * one_percent
}
