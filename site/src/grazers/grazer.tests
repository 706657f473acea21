import shading { vec2 }
import ../land/blooms
import ../land/pasture { all_food }
import ../land/shade { Shade, crossed_suns, tower_at }
import ../land/sky { Sun }
import ../land/towers { Plain, settle }
import ../rules/ticks
import ../viewer/portrait { Portrait }
import ./memory { disc, with_food }
import ./mind { bare_and_lush, scene_with, unlearn }

fn standing_at(id: Int, x: F32, y: F32) -> Grazer {
  Grazer { id, herd: 0, gait: Gait { at: vec2(x, y) } }
}

// A cool grazer that has settled in a refuge.
pub fn grazing_at(id: Int, at: Vec2) -> Grazer {
  var grazer = standing_at(id, at.x, at.y)
  while not grazer.is_grazing() { step_among(edit grazer, [disc(0, at, 5)]) }
  grazer
}

// A tower hides the blue sun all down the middle of this scene, the red one shines from the left,
// and there's no refuge to run to.
fn in_one_shadow(grazers: [Grazer]) -> Scene {
  Scene {
    is_night: false,
    plain: Plain(vec2(60, 60)),
    shade: Shade.of(crossed_suns(), [tower_at(0, 0, -20)]),
    refuges: none,
    neighbors: grazers.filter_map(grazer => grazer.as_neighbor(crossed_suns())),
  }
}

fn live_for(edit grazers: List<Grazer>, seconds: Int) {
  for _ in 0..seconds * ticks.per_second {
    scene = in_one_shadow(grazers)
    for edit grazer in grazers { grazer.step(scene) }
  }
}

test "a stranded grazer gets behind its neighbor and is cool there, but only briefly" {
  var pair: List<Grazer> = [standing_at(0, -1, 0), standing_at(1, 2, 3)]
  live_for(edit pair, 4)
  expect (pair[1].gait.at - vec2(1.2, 0)).length() < 0.3
  expect pair[1].body.can_rest() and pair[1].body.heat == 0
  expect pair[0].body.heat == 4 * 60 * 40

  live_for(edit pair, 2)
  expect not pair[1].body.can_rest() and pair[1].body.heat > 0
}

test "a neighbor shelters only a grazer that's close behind it" {
  // Its shadow is 2.6 paces long and 0.935 to each side, with a round end.
  for (x, y, cover) in [
    (F32(3.5), F32(0), Cover.neighbor),
    (3.6, 0, :open),
    (2, 0.9, :neighbor),
    (2, 1, :open),
    (0.4, 0, :open),
    (-2, 0, :open),
  ] {
    expect standing_at(1, x, y).cover(:red, in_one_shadow([standing_at(0, 0, 0)])) == cover
  }
}

test "a burrowed grazer shelters nobody" {
  var pair: List<Grazer> = [standing_at(0, -1, 0)]
  live_for(edit pair, 9)
  pair.push(standing_at(1, 1.2, 0))
  live_for(edit pair, 1)
  expect pair[0].body.is_burrowed and pair[1].body.heat == 60 * 40
}

test "a grazer that's shoved aside by a rising tower doesn't shelter behind itself" {
  var alone = standing_at(0, 0.1, 0), plain = Plain(vec2(60, 60))
  _ = plain.raise(Vec2.zero(), 16)
  alone.step(Scene { ..in_one_shadow([alone]), plain })
  expect alone.gait.at.x > 0.8
  expect alone.body.suns == 1 and alone.body.shelter_left == body.most_shelter
}

// Round refuges, with no other shade.
fn among(discs: List<Refuge>, tick: Int) -> Scene {
  shadows = discs.map(refuge => {
    radius = F32(refuge.outline[0].width()) / 200
    Shadow { from: refuge.center, along: vec2(1, 0), length: 0, radius }
  })

  in_view = if tick % glance_ticks == 0 { some(discs) } else { none }
  scene_with(in_view, Shade { red: shadows, blue: shadows })
}

fn step_among(edit grazer: Grazer, discs: List<Refuge>) { grazer.step(among(discs, grazer.age)) }

test "where nothing moves, a grazer ends the dash that it chose, about as hot as it expected" (
  id: u8,
  turn: u8,
  distance: u8,
  is_weak: Bool,
) {
  toward = shading.direction(F32(turn) / 40)
  fed: Belly = if is_weak { 0 } else { belly.at_first }
  wanted = disc(1, toward * (6 + F32(distance) / (if is_weak { 32 } else { 20 })), 3)
  discs: List<Refuge> = [disc(0, toward * -24, 3), wanted]
  var grazer = Grazer { ..standing_at(id, 0, 0), belly: fed }
  while grazer.mind.plan is :stranded and grazer.age < 2 * glance_ticks {
    step_among(edit grazer, discs)
  }

  :dashing(goal, dash) = copy grazer.mind.plan else panic("it has had two looks and a turn")
  expect goal == wanted.id and not dash.is_desperate()

  var hottest = 0
  for _ in 0..3 * ticks.per_second {
    step_among(edit grazer, discs)
    hottest = max(hottest, grazer.body.heat)
  }

  // Getting up to speed costs seven ticks, which a short run doesn't make up.
  ticks_in_sun = (hottest - dash.heat) / dash.going.warming
  expect dash.going.in_sun * 4 / 5 <= ticks_in_sun <= dash.going.in_sun + 7
  expect grazer.mind.plan == :settled(wanted.id) and grazer.body.can_rest()
}

test "a grazer doesn't run for a refuge that it has judged to be out of reach" (
  id: u8,
  turn: u8,
  distance: u8,
) {
  var grazer = standing_at(id, 0, 0)
  far: List<Refuge> = [disc(0, shading.direction(F32(turn) / 40) * (28 + F32(distance) / 9), 3)]
  for _ in 0..150 { step_among(edit grazer, far) }
  expect grazer.body.is_burrowed and grazer.gait.at == Vec2.zero()
}

test "a grazer that overheats learns from it once, and forgets what it had seen" {
  var grazer = standing_at(0, 0, 0)
  out_of_reach: List<Refuge> = [disc(0, vec2(50, 0), 3)]
  for _ in 0..149 { step_among(edit grazer, out_of_reach) }
  expect grazer.mind.lead == 15 and grazer.mind.memory.sightings.size == 1

  for _ in 0..60 {
    step_among(edit grazer, out_of_reach)
    expect grazer.body.is_burrowed and grazer.mind.lead == 105
    expect grazer.mind.memory.sightings.is_empty()
  }
}

// One tower, under suns that have stopped. The nearer they are, the longer its refuge is.
fn under_still_suns(bearing: F32, apart: F32, height: F32) -> Scene {
  var sky = crossed_suns(), plain = Plain(vec2(90, 90))
  sky.place(:red, Sun { bearing, height: 0.3 })
  sky.place(:blue, Sun { bearing: bearing + apart, height: 0.3 })
  _ = plain.raise(Vec2.zero(), height)
  settle(edit plain)
  shade = Shade.of(sky, plain.towers)
  Scene { is_night: false, plain, shade, refuges: refuges.survey(shade, plain), neighbors: [] }
}

// A lone grazer starts in the middle of the scene's refuge, and grazes for twenty seconds.
fn ticks_in_the_sun(id: Int, scene: Scene) -> Int {
  refuge = scene.refuges?.first() else panic("the shadows cross")
  var grazer = standing_at(id, refuge.center.x + 0.1, refuge.center.y), in_sun = 0
  between_glances = Scene { ..scene, refuges: none }
  for tick in 0..20 * ticks.per_second {
    grazer.step(if tick % glance_ticks == 0 { scene } else { between_glances })
    if not grazer.body.can_rest() { in_sun += 1 }
  }

  expect grazer.gait.walked > 10
  in_sun
}

test "a grazer doesn't stray from a long refuge that lies at a slant" {
  expect ticks_in_the_sun(0, under_still_suns(0.39, 0, 16)) == 0
}

test "where nothing moves, a lone grazer stays in the shade, whatever its refuge's shape" (
  id: u8,
  turn: u8,
  apart: u8,
  height: u8,
) {
  scene = under_still_suns(F32(turn) / 40, F32(apart) / 500, 11 + F32(height) / 15)
  expect ticks_in_the_sun(id, scene) == 0
}

// A herd's refuge closes steadily while another waits nearby, ten times over. Returns the heat that
// it bears in the last five. Every round is alike, so luck has little part in it.
fn heat_on_course(gap: F32, closing_seconds: Int, can_learn: Bool) -> Int {
  var herd = List.filled_by(9, id => standing_at(id, F32(id % 3 - 1) * 2, F32(id / 3 - 1) * 2))
  var borne = 0
  round_ticks = (3 + closing_seconds) * ticks.per_second
  for tick in 0..10 * round_ticks {
    (round, left) = (tick / round_ticks, round_ticks - tick % round_ticks)
    radius = 6 * min(ticks.seconds(left) / F32(closing_seconds), 1)
    discs: List<Refuge> = [
      disc(round, vec2(F32(round % 2) * gap, 0), radius),
      disc(round + 1, vec2(F32((round + 1) % 2) * gap, 0), 6),
    ]

    neighbors = herd.filter_map(grazer => grazer.as_neighbor(crossed_suns()))
    scene = Scene { ..among(discs, tick), neighbors }
    for edit grazer in herd {
      grazer.step(scene)
      if not can_learn { unlearn(edit grazer.mind) }
      if round >= 5 { borne += grazer.body.heat }
    }
  }

  borne
}

// A refuge that closes slowly squeezes a naive herd out into the sun well before it ends.
test "on each steady course, a herd that learns bears a quarter less heat than one that doesn't" {
  (gap, closing_seconds) = (F32(each(12, 14, 16)), each(8, 12, 16))
  with_learning = heat_on_course(gap, closing_seconds, true)
  expect with_learning < heat_on_course(gap, closing_seconds, false) * 3 / 4
}

test "a grazer takes only what it has room for, and a full one still walks its loops" {
  var grazer = Grazer { ..grazing_at(0, vec2(1, 1)), belly: belly.full - 7 }
  var pasture = Pasture(vec2(60, 60))
  before = all_food(pasture)
  for _ in 0..2 { grazer.eat(edit pasture, scene_with(none)) }
  expect grazer.belly == belly.full and all_food(pasture) == before - 7

  for _ in 0..5 * ticks.per_second {
    step_among(edit grazer, [disc(0, Vec2.zero(), 5)])
    grazer.belly = belly.full
    expect grazer.is_grazing()
  }

  expect grazer.gait.walked > 8
}

test "a weak grazer dashes at three quarters of its speed, and still doesn't eat at a gallop" {
  for (percent, top) in [(50, F32(13)), (5, F32(9.75))] {
    var grazer = Grazer { ..standing_at(each(0..15), 0, 0), belly: percent * belly.one_percent }
    var fastest: F32 = 0
    for _ in 0..3 * ticks.per_second {
      // The whole way is shaded, so it arrives cool enough to eat.
      shade = among([disc(0, Vec2.zero(), 50)], 0).shade
      grazer.step(Scene { ..among([disc(0, vec2(20, 0), 8)], grazer.age), shade })
      fastest = max(fastest, grazer.gait.velocity.length())
      if grazer.is_grazing() { expect grazer.gait.velocity.length() < top * 0.75 }
    }

    expect fastest.is_near(top, 0.05) and grazer.is_grazing()
  }
}

test "on a bloom, a grazer eats nothing in one shadow, and eats in two once it has cooled" {
  var grazer = standing_at(0, 1, 1), pasture = Pasture(vec2(60, 60))
  pasture.open_bloom(Vec2.zero(), 9 * belly.full)
  untouched = copy pasture
  for _ in 0..2 * ticks.per_second {
    grazer.step(in_one_shadow([]))
    grazer.eat(edit pasture, in_one_shadow([]))
  }

  // At 60%, a belly falls by about 0.37 points a second.
  expect pasture == untouched and grazer.belly * 10 / belly.one_percent == 592

  var unfed = 0
  while grazer.body.heat >= heat_limit / 4 {
    expect pasture == untouched
    scene = among([disc(0, Vec2.zero(), 5)], grazer.age)
    grazer.step(scene)
    unfed = grazer.belly
    grazer.eat(edit pasture, scene)
  }

  expect pasture.petals_left() == 9 * belly.full - belly.mouthful
  expect grazer.belly == unfed + belly.mouthful
}

test "a hungry grazer dashes to food, its card says so, and arriving teaches it nothing" {
  var grazer = Grazer { ..standing_at(0, 0, 0), belly: 30 * belly.one_percent }

  // It has a lead to lose, and the run is short enough for it to arrive cool.
  grazer.mind.go_under()
  while grazer.mind.plan is not :dashing(_, _) { step_among(edit grazer, bare_and_lush(12)) }
  expect Portrait.of(grazer).thought == "Dashing for food, in shade that should last a good while."

  while grazer.mind.plan is :dashing(_, _) { step_among(edit grazer, bare_and_lush(12)) }
  expect grazer.mind.refuge()?.red == 1 and grazer.body.heat < heat_limit / 4
  expect grazer.mind.lead == 105
}

fn with_belly(percent: Int) -> Grazer {
  Grazer { ..standing_at(0, 1, 0), belly: percent * belly.one_percent }
}

test "a hungry grazer passes up half a point of food, and goes on drawing its loops" {
  var grazer = with_belly(each(30, 5))
  for tick in 0..20 * ticks.per_second {
    step_among(edit grazer, bare_and_lush(12, crumbs: belly.one_percent / 2))
    if tick >= glance_ticks {
      expect grazer.is_grazing() and grazer.mind.refuge()?.red == 0
    }
  }

  expect grazer.gait.walked > 30
}

// What a grazer is thinking once it has had two looks and a turn.
fn thought_among(take grazer: Grazer, discs: List<Refuge>) -> Text {
  for _ in 0..2 * glance_ticks { step_among(edit grazer, discs) }
  Portrait.of(grazer).thought
}

const going_for_food = "Dashing for food, in shade that should last a good while."

test "half of a bloom draws a hungry grazer, and a weak one if the run is safe at its pace" {
  // The far run is 128 ticks in both suns, or 171 for a weak grazer, and 150 would overheat it.
  (near, far) =
    (bare_and_lush(12, crumbs: blooms.food / 2), bare_and_lush(32, crumbs: blooms.food / 2))
  expect thought_among(with_belly(30), near) == going_for_food
  expect thought_among(with_belly(5), near) == going_for_food
  expect thought_among(with_belly(30), far) == going_for_food
  expect thought_among(with_belly(5), far) == "Grazing. This shade should last a good while."
}

test "one untouched plot of a bloom is enough to draw a hungry grazer from bare ground" {
  expect thought_among(with_belly(30), bare_and_lush(12, crumbs: blooms.food / blooms.plot_count))
    == going_for_food
}

test "a weak grazer escapes from a closing refuge to a bare one, whatever food it leaves behind" {
  (left_behind, bare) = (each(0, blooms.food), disc(1, vec2(12, 0), 5))
  var grazer = with_belly(5)
  for tick in 0..5 * ticks.per_second {
    closing = with_food(disc(0, Vec2.zero(), 5 - ticks.seconds(tick)), Vec2.zero(), left_behind)
    if grazer.mind.plan is not :dashing(_, _) { step_among(edit grazer, [closing, bare]) }
  }

  expect Portrait.of(grazer).thought == "Dashing for shade that should last a good while."
  for _ in 0..3 * ticks.per_second { step_among(edit grazer, [bare]) }
  expect grazer.mind.plan == :settled(bare.id) and grazer.body.can_rest()
}
