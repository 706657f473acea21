// How a grazer turns what it has seen into a plan.
import shading { Vec2 }
import ../land/refuges { RefugeId }
import ../rules/body { Body, heat_limit, warming_per_sun }
import ../rules/choice { Appeal, Dash, Prospect }
import ../rules/lead { Lead, Lesson }
import ../rules/ticks
import ./memory { Memory, Sighting }
import ./scene { Scene }

// It counts on running at this many paces a second, which allows for getting up to speed.
const expected_pace: F32 = 11

// Each grazer wants this much ground to itself, in square paces.
const elbow_room: F32 = 6

// It still belongs to a refuge when it's this many paces outside.
const fringe: F32 = 1.5

pub type Plan = stranded | settled(RefugeId) | dashing(RefugeId, Dash) | roaming

// The grazer that's doing the thinking.
pub data Thinker { id: Int, herd: Int, at: Vec2, body: Body }

pub type Mind {
  pub readonly memory: Memory = Memory(),
  pub readonly plan: Plan = :stranded,
  pub readonly lead: Lead = lead.naive,
}

pub fn Mind.new() -> Mind { Mind {} }

// The refuge that it's in, or is running for.
pub fn Mind.refuge(self) -> RefugeId? {
  match @plan {
    :settled(id) | :dashing(id, _) => id
    :stranded | :roaming => none
  }
}

pub fn Mind.goal(self) -> Sighting? { @memory.find(try @refuge()) }

pub fn Mind.observe(edit self, at: Vec2, scene: Scene) {
  @memory.step()
  if scene.refuges is some(refuges) { @memory.glance(at, refuges) }
}

// It sees nothing from under the ground.
pub fn Mind.go_under(edit self) {
  (@memory, @plan) = (Memory(), :stranded)
  @learn(:overheated)
}

fn Mind.learn(edit self, lesson: Lesson) { @lead = lead.learn(@lead, lesson) }

pub fn Mind.think(edit self, me: Thinker, scene: Scene) {
  if scene.is_night {
    @plan = :roaming
    return
  }

  if @is_still_running(me.at) { return }
  home = @home(me)
  if @lesson(me, home) is some(lesson) { @learn(lesson) }
  @plan = if home is some(seen) { :settled(seen.id) } else { :stranded }

  // It won't trust a refuge until it has had a second look at it.
  others = @memory.sightings.filter(seen => not seen.is_new and seen.id != home?.id)
  routes = others.map(seen => @going_to(seen, me, scene))
  if choice.choose(me.body.heat, @lead, staying_in(home, me, scene), routes) is some(dash) {
    @plan = :dashing(others[dash.route].id, dash)
  }
}

// What there is to learn from how its last plan has turned out.
fn Mind.lesson(self, me: Thinker, home: Sighting?) -> Lesson? {
  match @plan {
    :settled(_) if home is none => :caught_out
    :dashing(_, _) if home is not none and me.body.heat < heat_limit / 4 => :arrived_cool
    else => none
  }
}

fn Mind.is_still_running(self, at: Vec2) -> Bool {
  @plan is :dashing(_, _)
    and @goal() is some(seen)
    and seen.lasts() > 0
    and seen.distance_to(at) > -0.5
}

// The refuge that it's standing in. Where two overlap, it keeps to the one that it had.
fn Mind.home(self, me: Thinker) -> Sighting? {
  // One that has been jostled out for long enough to get hot stops counting on its place.
  if not me.body.can_rest() and me.body.heat > lead.patience(@lead) { return none }

  if @goal() is some(seen) and seen.lasts() > 0 and seen.distance_to(me.at) < fringe { return seen }
  @memory.sightings.filter(seen => seen.distance_to(me.at) < 0).max_by(seen => seen.lasts())
}

fn staying_in(home: Sighting?, me: Thinker, scene: Scene) -> Prospect {
  seen = home
    else return Prospect { in_sun: ticks.horizon, warming: max(me.body.suns, 1) * warming_per_sun }

  Prospect { in_shade: seen.lasts(), appeal: appeal_of(seen, me, scene) }
}

// It aims for where it expects the refuge to be when it gets there.
pub fn meeting_place(seen: Sighting, from: Vec2) -> Vec2 {
  seen.center_in((seen.center_in(0) - from).length() / expected_pace)
}

// The way there is judged by the shadows that lie across it now.
fn Mind.going_to(self, seen: Sighting, me: Thinker, scene: Scene) -> Prospect {
  end = meeting_place(seen, me.at)
  seconds = (end - me.at).length() / expected_pace
  suns = List.filled_by(8, k => scene.shade.suns_on(me.at.mix(end, (F32(k) + 0.5) / 8)))
  sunlit = suns.count(count => count > 0)
  Prospect {
    in_sun: ticks.of(seconds * F32(sunlit) / 8 * lead.allowance(@lead)),
    warming: max((suns.sum() * warming_per_sun).ceil_div(max(sunlit, 1)), 1),
    in_shade: max(seen.lasts() - ticks.of(seconds), 0),
    appeal: appeal_of(seen, me, scene),
  }
}

// It likes to be with its own herd, and dislikes a crush. It also likes a refuge that drifts, since
// that keeps bringing fresh lichen.
fn appeal_of(seen: Sighting, me: Thinker, scene: Scene) -> Appeal {
  company = scene.neighbors.filter(other => other.refuge == seen.id and other.id != me.id)
  friends = company.count(other => other.herd == me.herd)
  crush = max(F32(company.size + 1) - seen.area / elbow_room, 0)
  food = min(seen.drift.length(), 1) * 9
  seconds = food + F32(friends) * 1.6 - F32(company.size - friends) * 0.5 - crush * 1.6
  (seconds * ticks.per_second).to_int_clamped(-ticks.horizon, ticks.horizon)
}
