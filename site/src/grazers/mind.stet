// How a grazer turns what it has seen into a plan.
import shading { Vec2 }
import ../land/refuges { RefugeId }
import ../land/shade { Shade }
import ../rules/belly { Belly }
import ../rules/body { Body, heat_limit, warming_per_sun }
import ../rules/choice { Appeal, Dash, Prospect }
import ../rules/lead { Lead, Lesson }
import ../rules/ticks
import ./memory { Memory, Sighting }
import ./scene { Scene }

// Each grazer wants this much ground to itself, in square paces.
const elbow_room: F32 = 6

// It still belongs to a refuge when it's this many paces outside.
const fringe: F32 = 1.5

pub type Plan = stranded | settled(RefugeId) | dashing(RefugeId, Dash) | roaming

// The grazer that's doing the thinking.
pub data Thinker { id: Int, herd: Int, at: Vec2, body: Body, belly: Belly }

pub type Mind {
  pub readonly memory: Memory = Memory(),
  pub readonly plan: Plan = :stranded,
  pub readonly lead: Lead = lead.naive,
}

pub fn Mind.new() -> Mind { Mind {} }

// The refuge that it's in, or is running for.
pub fn Mind.refuge(self) -> RefugeId? {
  match @plan {
    :settled(id) | :dashing(id, _) => id
    :stranded | :roaming => none
  }
}

pub fn Mind.goal(self) -> Sighting? { @memory.find(try @refuge()) }

pub fn Mind.observe(edit self, at: Vec2, scene: Scene) {
  @memory.step()
  if scene.refuges is some(refuges) { @memory.glance(at, refuges) }
}

// It sees nothing from under the ground.
pub fn Mind.go_under(edit self) {
  claim @lead == lead.learn(old @lead, :overheated)
  claim @memory.sightings.is_empty() and @plan == :stranded

  (@memory, @plan) = (Memory(), :stranded)
  @learn(:overheated)
}

fn Mind.learn(edit self, lesson: Lesson) { @lead = lead.learn(@lead, lesson) }

pub fn Mind.think(edit self, me: Thinker, scene: Scene) {
  claim identical(@memory, old @memory)
  claim has_dashed_fairly(old self, self, me, scene.shade)
  claim if not scene.is_night { has_left_in_time(old self, self, me, scene.shade) }
  claim if not scene.is_night { has_heeded_hunger(old self, self, me, scene.shade) }
  claim if scene.is_night { @lead == old @lead } else { has_drawn_its_lesson(old self, self, me) }

  if scene.is_night {
    @plan = :roaming
    return
  }

  if @is_still_running(me.at) { return }
  home = @home(me)
  if @lesson(me, home) is some(lesson) { @learn(lesson) }
  @plan = if home is some(seen) { :settled(seen.id) } else { :stranded }

  // It won't trust a refuge until it has had a second look at it.
  others = @memory.sightings.filter(seen => not seen.is_new and seen.id != home?.id)
  routes = others.map(seen => @going_to(seen, me, scene))
  staying = staying_in(home, me, scene)
  if choice.choose(me.body.heat, @lead, staying, routes, belly.is_hungry(me.belly)) is some(dash) {
    @plan = :dashing(others[dash.route].id, dash)
  }
}

// What there is to learn from how its last plan has turned out.
fn Mind.lesson(self, me: Thinker, home: Sighting?) -> Lesson? {
  match @plan {
    :settled(_) if home is none => :caught_out
    :dashing(_, dash) if dash.is_for_food => none
    :dashing(goal, _) if home?.id == goal and me.body.heat < heat_limit / 4 => :arrived_cool
    else => none
  }
}

fn Mind.is_still_running(self, at: Vec2) -> Bool {
  @plan is :dashing(_, _)
    and @goal() is some(seen)
    and seen.lasts() > 0
    and seen.distance_to(at) > -0.5
}

// The refuge that it's standing in. Where two overlap, it keeps to the one that it had.
fn Mind.home(self, me: Thinker) -> Sighting? {
  spec is_too_hot = not me.body.can_rest() and me.body.heat > lead.patience(@lead)
  claim if result is some(seen) {
    not is_too_hot
      and seen.distance_to(me.at) < fringe
      and any known in @memory.sightings { identical(known, seen) }
  }

  // It never overlooks a refuge that it's inside, which would make staying look worse than it is.
  claim every known in @memory.sightings {
    if known.distance_to(me.at) < 0 and not is_too_hot {
      result is some(seen)
        and (seen.lasts() >= known.lasts() or seen.id == @refuge() and seen.lasts() > 0)
    }
  }

  // One that has been jostled out for long enough to get hot stops counting on its place.
  if not me.body.can_rest() and me.body.heat > lead.patience(@lead) { return none }

  if @goal() is some(seen) and seen.lasts() > 0 and seen.distance_to(me.at) < fringe { return seen }
  @memory.sightings.filter(seen => seen.distance_to(me.at) < 0).max_by(seen => seen.lasts())
}

fn staying_in(home: Sighting?, me: Thinker, scene: Scene) -> Prospect {
  claim Prospect { ..result, appeal: 0 } == expected_stay(home, me.body)

  seen = home
    else return Prospect { in_sun: ticks.horizon, warming: max(me.body.suns, 1) * warming_per_sun }

  Prospect { in_shade: seen.lasts(), appeal: appeal_of(seen, me, scene), food: seen.food }
}

// It counts on running at this many paces a second, which allows for getting up to speed.
fn expected_pace(fed: Belly) -> F32 { 11 * belly.vigor(fed) }

// It aims for where it expects the refuge to be when it gets there.
pub fn meeting_place(seen: Sighting, from: Vec2, fed: Belly) -> Vec2 {
  seen.center_in((seen.center_in(0) - from).length() / expected_pace(fed))
}

// The way there is judged by the shadows that lie across it now.
fn Mind.going_to(self, seen: Sighting, me: Thinker, scene: Scene) -> Prospect {
  claim Prospect { ..result, appeal: 0 } == expected_run(seen, me, @lead, scene.shade)

  end = meeting_place(seen, me.at, me.belly)
  seconds = (end - me.at).length() / expected_pace(me.belly)
  suns = List.filled_by(8, k => scene.shade.suns_on(me.at.mix(end, (F32(k) + 0.5) / 8)))
  sunlit = suns.count(count => count > 0)
  prove suns == suns_along(me.at, end, scene.shade)
  prove every count in suns { 0 <= count <= 2 }
  prove sunlit == suns.count(count => count == 1) + suns.count(count => count == 2)
  prove suns.sum() == suns.count(count => count == 1) + 2 * suns.count(count => count == 2)
  Prospect {
    in_sun: ticks.of(seconds * F32(sunlit) / 8 * lead.allowance(@lead)),
    warming: max((suns.sum() * warming_per_sun).ceil_div(max(sunlit, 1)), warming_per_sun),
    in_shade: max(seen.lasts() - ticks.of(seconds), 0),
    appeal: appeal_of(seen, me, scene),
    food: seen.food,
  }
}

// It likes to be with its own herd, and dislikes a crush. It also likes a refuge that drifts, since
// that keeps bringing fresh lichen. The food that it has seen there is weighed apart, by `choose`.
fn appeal_of(seen: Sighting, me: Thinker, scene: Scene) -> Appeal {
  company = scene.neighbors.filter(other => other.refuge == seen.id and other.id != me.id)
  friends = company.count(other => other.herd == me.herd)
  crush = max(F32(company.size + 1) - seen.area / elbow_room, 0)
  for_drift = min(seen.drift.length(), 1) * 9
  seconds = for_drift + F32(friends) * 1.6 - F32(company.size - friends) * 0.5 - crush * 1.6
  (seconds * ticks.per_second).to_int_clamped(-ticks.horizon, ticks.horizon)
}

// A new dash is judged with the grazer's own heat, by what it expects of the place where it stands
// and of the refuge that it then runs for, which it has looked at twice.
pub spec fn has_dashed_fairly(before: Mind, after: Mind, me: Thinker, shade: Shade) -> Bool {
  :dashing(goal, dash) = after.plan else return true
  if after.plan == before.plan { return true }
  home = Mind { ..before, memory: after.memory }.home(me)
  dash.heat == me.body.heat
    and Prospect { ..dash.staying, appeal: 0 } == expected_stay(home, me.body)
    and any seen in after.memory.sightings {
      seen.id == goal
        and not seen.is_new
        and Prospect { ..dash.going, appeal: 0 } == expected_run(seen, me, after.lead, shade)
    }
}

// Once its lead is reached, it takes a safe run if it knows of one that outlasts staying.
pub spec fn has_left_in_time(before: Mind, after: Mind, me: Thinker, shade: Shade) -> Bool {
  aware = Mind { ..before, memory: after.memory }
  (home, heat) = (aware.home(me), me.body.heat)
  staying = expected_stay(home, me.body)
  if aware.is_still_running(me.at) or staying.in_shade > after.lead { return true }
  every seen in after.memory.sightings {
    going = expected_run(seen, me, after.lead, shade)
    if not seen.is_new
        and seen.id != home?.id
        and not going.overheats(heat)
        and going.endurance(heat) > staying.endurance(heat) {
      after.plan is :dashing(_, dash) and not dash.is_desperate()
    }
  }
}

// It goes for food just when it's hungry and cold in a refuge that will last, and has had two looks
// at another with a fifth of a belly more, which it expects to reach safely and find in shade.
pub spec fn has_heeded_hunger(before: Mind, after: Mind, me: Thinker, shade: Shade) -> Bool {
  aware = Mind { ..before, memory: after.memory }
  if aware.is_still_running(me.at) { return true }
  home = aware.home(me)
  staying = expected_stay(home, me.body)
  knows_of_more = any seen in after.memory.sightings {
    going = expected_run(seen, me, after.lead, shade)
    not seen.is_new
      and seen.id != home?.id
      and 5 * (going.food - staying.food) >= belly.full
      and not going.overheats(me.body.heat)
      and going.in_shade > 0
  }

  is_ready = belly.is_hungry(me.belly) and me.body.heat == 0 and staying.in_shade > after.lead
  (after.plan is :dashing(_, dash) and dash.is_for_food) == (is_ready and knows_of_more)
}

// It was caught out if it had settled, and now has no refuge. It arrived cool if a dash has ended
// in the one that it ran for, with less than a quarter of the heat that it can bear, unless it
// ran for food. Nothing else moves its lead.
pub spec fn has_drawn_its_lesson(before: Mind, after: Mind, me: Thinker) -> Bool {
  aware = Mind { ..before, memory: after.memory }
  home = aware.home(me)
  has_ended_dash =
    before.plan is :dashing(_, dash) and not dash.is_for_food and not aware.is_still_running(me.at)
  if before.plan is :settled(_) and home is none {
    after.lead == lead.learn(before.lead, :caught_out)
  } else if has_ended_dash and home?.id == before.refuge() and 4 * me.body.heat < heat_limit {
    after.lead == lead.learn(before.lead, :arrived_cool)
  } else {
    after.lead == before.lead
  }
}

// With no refuge, it expects the suns that it feels to go on shining. Whatever hides both of them
// won't last, so it counts on at least one.
spec fn expected_stay(home: Sighting?, body: Body) -> Prospect {
  match home {
    some(seen) => Prospect { in_shade: seen.lasts(), food: seen.food }
    none if body.suns == 2 => Prospect { in_sun: ticks.horizon, warming: 2 * warming_per_sun }
    none => Prospect { in_sun: ticks.horizon, warming: warming_per_sun }
  }
}

// It's in the sun for the sunlit share of the run at its own pace, plus its allowance, and the
// refuge goes on closing for the whole of it.
spec fn expected_run(seen: Sighting, me: Thinker, learned: Lead, shade: Shade) -> Prospect {
  claim result.warming >= warming_per_sun

  end = meeting_place(seen, me.at, me.belly)
  seconds = (end - me.at).length() / expected_pace(me.belly)
  suns = suns_along(me.at, end, shade)
  (in_one, in_both) = (suns.count(count => count == 1), suns.count(count => count == 2))
  sunlit = in_one + in_both
  Prospect {
    in_sun: ticks.of(seconds * F32(sunlit) / 8 * lead.allowance(learned)),
    warming: if sunlit == 0 {
      warming_per_sun
    } else {
      ((in_one + 2 * in_both) * warming_per_sun).ceil_div(sunlit)
    },
    in_shade: max(seen.lasts() - ticks.of(seconds), 0),
    food: seen.food,
  }
}

// How many suns reach the middle of each eighth of the way.
spec fn suns_along(from: Vec2, to: Vec2, shade: Shade) -> [Int] {
  range_list(0, 8).map(k => shade.suns_on(from.mix(to, (F32(k) + 0.5) / 8)))
}
