import shading { vec2 }
import ../land/blooms
import ../land/refuges { Refuge }
import ../land/shade { stripe }
import ../land/towers { Plain }
import ../rules/body { warmed }
import ./memory { disc, with_food }
import ./scene { Neighbor }

pub fn unlearn(edit mind: Mind) { mind.lead = lead.naive }

const me = Thinker { id: 0, herd: 0, at: Vec2.zero(), body: Body(), belly: belly.at_first }

pub fn scene_with(refuges: List<Refuge>?, shade: Shade = Shade {}) -> Scene {
  Scene { is_night: false, plain: Plain(vec2(60, 60)), shade, refuges, neighbors: [] }
}

// A bare refuge around the grazer, and one this many paces away that's just like it but for its
// food.
pub fn bare_and_lush(distance: F32, crumbs: Int = belly.full) -> List<Refuge> {
  at = vec2(distance, 0)
  [disc(0, Vec2.zero(), 5), with_food(disc(1, at, 5), at, crumbs)]
}

fn look_and_think(
  edit mind: Mind,
  refuges: List<Refuge>,
  thinker: Thinker = me,
  shade: Shade = Shade {},
) {
  scene = scene_with(refuges, shade)
  mind.observe(thinker.at, scene)
  mind.think(thinker, scene)
}

// Shrinks the grazer's refuge by a tenth of a pace at each glance, beside another that stays as it
// is. Returns the radius at which it leaves.
fn leaves_at(edit mind: Mind, other_at: Vec2) -> F32? {
  for tenths in reverse 0..=50 {
    radius = F32(tenths) / 10
    look_and_think(edit mind, [disc(0, me.at, radius), disc(1, other_at, 5)])
    if mind.plan is :dashing(_, _) { return radius }
  }

  none
}

test "a naive grazer leaves at the last moment, and one that has overheated leaves sooner" {
  var naive = Mind(), burned = Mind()
  burned.go_under()
  expect leaves_at(edit naive, vec2(15, 0)) == 1.0
  expect leaves_at(edit burned, vec2(15, 0)) == 1.6
}

test "it doesn't set out for a refuge that's too far to reach through both suns" {
  var mind = Mind()
  expect leaves_at(edit mind, vec2(30, 0)) is none
}

test "it runs for the refuge that it judged best, and not for one that's about to close" {
  var mind = Mind()
  for radius in [F32(4), F32(3)] {
    look_and_think(edit mind, [disc(1, vec2(9, 0), radius), disc(2, vec2(-18, 0), 4)])
  }

  expect mind.plan is :dashing(_, _) and mind.refuge()?.red == 2
}

test "of two refuges that are alike, it takes the one that its own herd is in" {
  for friendly in 1..=2 {
    var mind = Mind()
    neighbors = [1, 2].map(id => {
      herd = if id == friendly { me.herd } else { me.herd + 1 }
      Neighbor {
        id,
        herd,
        at: vec2(40, 40),
        refuge: RefugeId { red: id, blue: id },
        shadows: [stripe(40, 50); 2],
      }
    })

    scene = Scene { ..scene_with([disc(1, vec2(12, 0), 4), disc(2, vec2(-12, 0), 4)]), neighbors }
    for _ in 0..2 { mind.observe(me.at, scene) }
    mind.think(me, scene)
    expect mind.refuge()?.red == friendly
  }
}

test "being caught out when its refuge vanishes makes it more careful" {
  var mind = Mind()
  look_and_think(edit mind, [disc(0, me.at, 5)])
  look_and_think(edit mind, [])
  expect mind.plan is :stranded and mind.lead == 55
}

// What a grazer expects of the run to a refuge that it has seen in these two states.
fn run_to(take mind: Mind, first: Refuge, second: Refuge, shade: Shade) -> (Int, Int, Int) {
  for refuge in [first, second] { mind.observe(me.at, scene_with([refuge])) }
  going = mind.going_to(mind.memory.sightings[0], me, scene_with(none, shade))
  (going.in_sun, going.warming, going.in_shade)
}

// It counts on reaching this in two seconds.
const still = disc(0, vec2(22, 0), 4)

test "a grazer that has been burned allows more for the same run" {
  var burned = Mind()
  burned.go_under()

  // 120 ticks, and 5% more for each second of its lead, which is 0.25 s and then 1.75 s.
  expect run_to(Mind(), still, still, Shade {}) == (122, 80, 1680)
  expect run_to(burned, still, still, Shade {}) == (131, 80, 1680)
}

test "shadows across the way make a run cooler, but no shorter" {
  // A quarter of the way is in full shade, a quarter in one sun, and half in both.
  partly = Shade { red: [stripe(0, 11)], blue: [stripe(0, 5.5)] }
  expect run_to(Mind(), still, still, partly) == (92, 67, 1680)

  wholly = Shade { red: [stripe(0, 22)], blue: [stripe(0, 22)] }
  expect run_to(Mind(), still, still, wholly) == (0, 40, 1680)
}

test "a refuge goes on closing and drifting while a grazer runs for it" {
  // These have 13 glances left, and 4, of which the run takes 8.
  expect run_to(Mind(), disc(0, still.center, 4.25), still, Shade {}) == (122, 80, 75)
  expect run_to(Mind(), disc(0, still.center, 5), still, Shade {}) == (122, 80, 0)

  // At 2 paces a second, it will be 26 away.
  expect run_to(Mind(), disc(0, vec2(21.5, 0), 4), still, Shade {}) == (144, 80, 1658)
}

// The dash that a stranded grazer with this body starts, if it knows of just one refuge.
fn dash_with(body: Body, refuge: Refuge, shade: Shade) -> Dash? {
  var mind = Mind()
  for _ in 0..2 {
    look_and_think(edit mind, [refuge], Thinker { ..me, body }, shade)
  }

  if mind.plan is :dashing(_, dash) { dash } else { none }
}

test "a grazer judges a run by its own heat" {
  // The run is expected to add 122 * 80, so it's safe below 2,240.
  expect dash_with(warmed(:day(:open, :open), 27), still, Shade {})?.is_desperate() == false
  expect dash_with(warmed(:day(:open, :open), 28), still, Shade {}) is none
}

test "a hopeless run that's half shaded is taken from both suns, but not from one" {
  (far, shade) = (disc(0, vec2(44, 0), 4), Shade { red: [stripe(0, 22)] })
  expect dash_with(warmed(:day(:open, :open), 10), far, shade)?.is_desperate() == true
  expect dash_with(warmed(:day(:tower, :open), 20), far, shade) is none
}

// A grazer that dashes for a refuge, and then finds itself at this place with this body.
fn after_dash(at: Vec2, body: Body, refuges: List<Refuge>) -> Mind {
  var mind = Mind { lead: 100 }
  for _ in 0..2 { look_and_think(edit mind, [still]) }
  expect mind.plan is :dashing(_, _)
  look_and_think(edit mind, refuges, Thinker { ..me, at, body })
  mind
}

test "a dash goes on until the grazer is well inside, or stops expecting the refuge to be there" {
  expect after_dash(vec2(18.4, 0), Body(), [still]).plan is :dashing(_, _)
  expect after_dash(vec2(18.6, 0), Body(), [still]).plan == :settled(still.id)

  // The refuge has shrunk to a sliver, and then to nothing.
  expect after_dash(vec2(10, 0), Body(), [disc(0, still.center, 0.9)]).plan == :stranded
  expect after_dash(vec2(10, 0), Body(), []).plan == :stranded
}

test "only a dash that ends cool and in a refuge makes a grazer leave later" {
  (cool, hot) = (warmed(:day(:tower, :open), 74), warmed(:day(:tower, :open), 75))
  expect after_dash(still.center, cool, [still]).lead == 94
  expect after_dash(still.center, hot, [still]).lead == 100
  expect after_dash(vec2(10, 0), cool, [still]).lead == 100
  expect after_dash(still.center, cool, []).lead == 100
}

test "a dash that's called off before the grazer has left home teaches it nothing" {
  var mind = Mind { lead: 100 }
  for radius in [F32(3), F32(2.5)] { look_and_think(edit mind, [disc(1, me.at, radius), still]) }
  expect mind.plan is :dashing(_, _)

  look_and_think(edit mind, [disc(1, me.at, 2)])
  expect mind.plan is :settled(_) and mind.lead == 100
}

test "a grazer that's jostled into the sun keeps its place until its patience runs out" {
  for (ticks_out, is_kept) in [(112, true), (113, false)] {
    var mind = Mind { lead: 100 }
    look_and_think(edit mind, [disc(0, me.at, 5)])
    jostled = Thinker { ..me, at: vec2(6, 0), body: warmed(:day(:tower, :open), ticks_out) }
    look_and_think(edit mind, [disc(0, me.at, 5)], jostled)
    expect (mind.plan is :settled(_)) == is_kept and mind.lead == (if is_kept { 100 } else { 140 })
  }
}

fn with_belly(percent: Int) -> Thinker { Thinker { ..me, belly: percent * belly.one_percent } }

fn after_two_looks(thinker: Thinker, refuges: List<Refuge>, shade: Shade = Shade {}) -> Mind {
  var mind = Mind()
  for _ in 0..2 { look_and_think(edit mind, refuges, thinker, shade) }
  mind
}

test "a weak grazer expects a third longer in the sun" {
  mind = after_two_looks(me, [disc(0, vec2(20, 0), 4)])
  in_sun = [50, 10, 5].map(percent => {
    Int(mind.going_to(mind.memory.sightings[0], with_belly(percent), scene_with(none)).in_sun)
  })

  // These are 110.5 and 147.3 ticks, rounded up.
  expect in_sun == [111, 111, 148]
}

test "a weak grazer doesn't set out on a run that only a fed one could finish" {
  expect after_two_looks(with_belly(50), [still]).plan is :dashing(_, _)
  expect after_two_looks(with_belly(5), [still]).plan == :stranded
}

test "a grazer goes for food only once it's hungry, and has had a second look" {
  expect after_two_looks(with_belly(40), bare_and_lush(15)).plan is :settled(_)

  var mind = Mind()
  look_and_think(edit mind, bare_and_lush(15), with_belly(39))
  expect mind.plan is :settled(_)
  look_and_think(edit mind, bare_and_lush(15), with_belly(39))
  expect mind.plan is :dashing(_, dash) and dash.is_for_food
}

test "it stays in a bare refuge if it expects to overheat on the way to food, even when it's empty" {
  expect after_two_looks(with_belly(each(30, 0)), bare_and_lush(30)).plan is :settled(_)
}

test "a weak grazer stays in its lasting refuge, where one that's only hungry would go" {
  expect after_two_looks(with_belly(30), bare_and_lush(22)).plan is :dashing(_, _)
  expect after_two_looks(with_belly(5), bare_and_lush(22)).plan is :settled(_)
}

test "food that's out of sight changes no choice, though the way to it is all shade" {
  shade = Shade { red: [stripe(-4, 70)], blue: [stripe(-4, 70)] }
  (home, far) = (disc(0, me.at, 4), disc(1, vec2(55, 0), 8))
  without = after_two_looks(with_belly(30), [home, far], shade)
  expect after_two_looks(with_belly(30), [home, with_food(far, vec2(59, 0), belly.full)], shade)
    == without
  expect after_two_looks(with_belly(30), bare_and_lush(59), shade).plan == without.plan
  expect after_two_looks(with_belly(30), bare_and_lush(57), shade).plan is :dashing(_, _)
}

test "a hungry grazer dashes to a bloom that's farther off than twenty bare refuges" {
  shade = Shade { red: [stripe(-4, 34)], blue: [stripe(-4, 34)] }
  bare = List.filled_by(20, k => disc(2 + k, shading.direction(F32(k)) * (6 + F32(k)), 2))
  blooming = with_food(disc(1, vec2(30, 0), 6), vec2(30, 0), blooms.food)
  refuges = [disc(0, me.at, 4), blooming] + bare
  expect after_two_looks(with_belly(30), refuges, shade).plan is :dashing(goal, dash)
    and goal == blooming.id
    and dash.is_for_food
  expect after_two_looks(with_belly(60), refuges, shade).plan == :settled(refuges[0].id)
}

test "a grazer doesn't forget the refuge that it's running for, however many come to be nearer" {
  var mind = after_two_looks(me, [still])
  look_and_think(
    edit mind,
    List.filled_by(20, k => disc(1 + k, vec2(-10, F32(k) / 2), 2)) + [still],
  )
  expect mind.plan is :dashing(goal, _) and goal == still.id
}
