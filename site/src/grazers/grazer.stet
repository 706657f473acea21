// One grazer: a body that feels the suns, a mind that plans, and a gait that carries the plan out.
import shading { Vec2, random, saturate }
import ../land/pasture { Pasture }
import ../land/refuges { Refuge }
import ../land/shade { Shade, Shadow }
import ../land/sky { Sky, Star }
import ../rules/belly { Belly }
import ../rules/body { Body, Cover, Overhead, heat_limit }
import ../rules/lead
import ../rules/watch { glance_ticks }
import ./gait { Gait, limited, sprint }
import ./memory { Sighting, is_a_tick_older, is_glance, trot }
import ./mind {
  Mind, Thinker, has_dashed_fairly, has_drawn_its_lesson, has_heeded_hunger, has_left_in_time,
}
import ./parade { Parade }
import ./scene { Neighbor, Scene }

// `rank` is its place in its herd's file. `age` is in ticks, and `sunk` goes from 0.0 to 1.0 as it
// digs itself in.
pub data Grazer {
  id: Int,
  herd: Int,
  rank: Int = 0,
  gait: Gait,
  body: Body = Body(),
  belly: Belly = belly.at_first,
  mind: Mind = Mind(),
  age: Size = 0,
  sunk: F32 = 0,
}

pub fn Grazer.step(edit self, scene: Scene) {
  claim @id == old @id
  claim has_felt_its_place(old self, self, scene)
  claim has_watched(old self, self, scene.refuges)
  claim has_chosen(old self, self, scene.is_night, scene.shade)
  claim has_learned(old self, self, scene.is_night)
  claim @belly == belly_unfed(old self, scene.is_night)
  claim if old @body.is_burrowed { identical(@mind, old @mind) }
  claim if old @body.is_burrowed and @body.is_burrowed { identical(@gait, old @gait) }

  @age += 1
  @sunk = saturate(@sunk + (if @body.is_burrowed { 0.02 } else { -0.02 }))
  if not @body.is_burrowed {
    @mind.observe(@gait.at, scene)

    if @age % glance_ticks == @turn_to_think() {
      @mind.think(Thinker { id: @id, herd: @herd, at: @gait.at, body: @body, belly: @belly }, scene)
    }

    @gait.step(@id, @wanted_velocity(scene), scene)
    if not scene.is_night { @belly = belly.digested(@belly) }
  }

  was_burrowed = @body.is_burrowed
  @body.endure(@overhead(scene))
  if @body.is_burrowed and not was_burrowed {
    @mind.go_under()
    @gait.velocity = Vec2.zero()
  }

  // A tower may have been raised on its burrow.
  if was_burrowed and not @body.is_burrowed { @gait.keep_clear(scene.plain) }
}

// Takes a mouthful of what's under it, if it's grazing by day.
pub fn Grazer.eat(edit self, edit pasture: Pasture, scene: Scene) {
  claim has_only_eaten(old self, self, scene.is_night)
  claim pasture.layout == old pasture.layout and pasture.plots.size == old pasture.plots.size
  claim every k, before in old pasture.plots {
    before.food() - pasture.plots[k].food()
      == (if pasture.layout.plot_at(@gait.at) == k { @belly - old @belly } else { 0 })
  }

  // A grazing one gets all that it has room for, up to a mouthful, and nothing from under a tower.
  claim if @is_grazing() and not scene.is_night and pasture.layout.plot_at(@gait.at) is some(k) {
    is_covered = pasture.layout.is_under_stone(k, scene.plain.towers)
    offered = if is_covered { 0 } else { min((old pasture.plots)[k].food(), belly.mouthful) }
    @belly == min(old @belly + offered, belly.full)
  }

  if @is_grazing() and not scene.is_night {
    @belly += pasture.give(@gait.at, belly.appetite(@belly), scene.plain.towers)
  }
}

// They don't all think in the same tick, so a herd pours out of a refuge one by one.
fn Grazer.turn_to_think(self) -> Int {
  // Each has its turn between one glance and the next.
  claim 0 <= result < glance_ticks

  (@id *% 4).floor_mod(glance_ticks)
}

fn Grazer.overhead(self, scene: Scene) -> Overhead {
  if scene.is_night { :night } else { :day(@cover(:red, scene), @cover(:blue, scene)) }
}

fn Grazer.cover(self, star: Star, scene: Scene) -> Cover {
  at = @gait.at
  if scene.shade.hides(star, at) { return :tower }

  // The scene has this grazer too, where it stood before it moved.
  is_behind = scene.neighbors.any(
    other => other.id != @id and other.is_sunward_of(at, star) and other.shadow(star).depth(at) >= 0
  )
  if is_behind { :neighbor } else { :open }
}

pub fn Grazer.as_neighbor(self, sky: Sky) -> Neighbor? {
  if @body.is_burrowed { return none }
  shadows = [@gait.shadow(sky.sun(:red)), @gait.shadow(sky.sun(:blue))]
  Neighbor { id: @id, herd: @herd, at: @gait.at, refuge: @mind.refuge(), shadows }
}

// One that's still hot from its last run rests until it has cooled, and none eats at a gallop.
pub fn Grazer.is_grazing(self) -> Bool {
  @body.can_rest()
    and @body.heat < heat_limit / 4
    and @mind.plan is :settled(_) | :roaming
    and @gait.velocity.length() < @top_speed() * 0.75
}

// A weak grazer is slower between refuges, but keeps its place in the night's file.
fn Grazer.top_speed(self) -> F32 {
  if @mind.plan is :roaming { sprint } else { sprint * belly.vigor(@belly) }
}

fn Grazer.wanted_velocity(self, scene: Scene) -> Vec2 {
  if scene.parade is some(parade) { return @parading(parade) }
  seen = @mind.goal() else return @huddling(scene) else Vec2.zero()
  if @mind.plan is :settled(_) { return @circling(seen) }
  limited((mind.meeting_place(seen, @gait.at, @belly) - @gait.at) * 4 + seen.drift, @top_speed())
}

fn Grazer.parading(self, parade: Parade) -> Vec2 {
  ahead = parade.place(@herd, @rank, 0.25)
  limited((ahead - @gait.at) * 4, sprint)
}

// With nowhere to run, it shuffles in behind whoever is close by, and a stranded herd forms a
// queue.
fn Grazer.huddling(self, scene: Scene) -> Vec2? {
  at = @gait.at
  star = try Star.all.first_where(star => not scene.shade.hides(star, at))
  nearest = try scene.neighbors
    .filter(other => other.is_sunward_of(at, star) and (other.at - at).length() < 6)
    .min_by(other => (other.at - at).length())
  limited((nearest.at + nearest.shadow(star).along * (2 * gait.radius) - at) * 4, 3)
}

// A herd grazes round and round the middle of its refuge. As that drifts, the circles open out into
// loops.
fn Grazer.circling(self, seen: Sighting) -> Vec2 {
  offset = @gait.at - seen.center_in(0)
  outward = offset.normalize_or_zero()
  turn: F32 = if (seen.id.red +% seen.id.blue) % 2 == 0 { 1 } else { -1 }
  onward = outward.perpendicular() * turn

  // It can't turn at once, so where the refuge narrows it starts to come in before the edge does.
  room_ahead = seen.reach((outward + onward * 0.6).normalize_or_zero()) * 0.75
  ring = min(seen.reach(outward) * (0.42 + random(@id) * 0.26), min(room_ahead, 6))
  pace: F32 = if @is_grazing() { min(ring, 2.6) } else { 0 }
  limited(seen.drift + outward * ((ring - offset.length()) * 2.2) + onward * pace, trot + 1)
}

// What a tick leaves in its belly if it eats nothing. That holds still at night and in a burrow.
pub spec fn belly_unfed(before: Grazer, is_night: Bool) -> Int {
  if is_night or before.body.is_burrowed {
    before.belly
  } else {
    max(before.belly - belly.burn(before.belly), 0)
  }
}

// Eating changes nothing but its belly, and that only by day while it can rest.
pub spec fn has_only_eaten(before: Grazer, after: Grazer, is_night: Bool) -> Bool {
  identical(after, Grazer { ..before, belly: after.belly })
    and (after.belly == before.belly
      or after.belly > before.belly and before.body.can_rest() and not is_night)
}

// Its body lives through one tick of whatever is over the place where it ends up.
pub spec fn has_felt_its_place(before: Grazer, after: Grazer, scene: Scene) -> Bool {
  red = cover_over(after, :red, scene.shade.red, scene.neighbors)
  blue = cover_over(after, :blue, scene.shade.blue, scene.neighbors)
  after.body == before.body.after(if scene.is_night { :night } else { :day(red, blue) })
}

spec fn cover_over(grazer: Grazer, star: Star, of_towers: [Shadow], others: [Neighbor]) -> Cover {
  at = grazer.gait.at
  if any shadow in of_towers { shadow.depth(at) >= 0 } { return :tower }
  is_behind_another = any other in others {
    other.id != grazer.id and other.is_sunward_of(at, star) and other.shadow(star).depth(at) >= 0
  }

  if is_behind_another { :neighbor } else { :open }
}

// Its memory changes only by its own glance, from where it stood, or by getting older. It forgets
// everything when it burrows, so that it can't later take an old glance for the last one.
pub spec fn has_watched(before: Grazer, after: Grazer, refuges: List<Refuge>?) -> Bool {
  (known, now) = (before.mind.memory, after.mind.memory)
  if before.body.is_burrowed { return identical(now, known) }
  if after.body.is_burrowed { return now.sightings.is_empty() }
  match refuges {
    some(in_view) => is_glance(known, now, before.gait.at, in_view)
    none => is_a_tick_older(known, now)
  }
}

// The rules for dashing hold of this grazer's own place and body, and it doesn't miss its turn.
pub spec fn has_chosen(before: Grazer, after: Grazer, is_night: Bool, shade: Shade) -> Bool {
  me = thinker_in(before)
  after.age == before.age + 1
    and has_dashed_fairly(before.mind, after.mind, me, shade)
    and if has_had_its_turn(before, after) and not is_night {
      has_left_in_time(before.mind, after.mind, me, shade)
        and has_heeded_hunger(before.mind, after.mind, me, shade)
    }
}

// Overheating always makes it leave earlier, if it can. Its other lessons come in its turn, by day.
pub spec fn has_learned(before: Grazer, after: Grazer, is_night: Bool) -> Bool {
  if after.body.is_burrowed and not before.body.is_burrowed {
    after.mind.lead > before.mind.lead or after.mind.lead == lead.longest
  } else if has_had_its_turn(before, after) and not is_night {
    has_drawn_its_lesson(before.mind, after.mind, thinker_in(before))
  } else {
    after.mind.lead == before.mind.lead
  }
}

spec fn thinker_in(grazer: Grazer) -> Thinker {
  Thinker {
    id: grazer.id,
    herd: grazer.herd,
    at: grazer.gait.at,
    body: grazer.body,
    belly: grazer.belly,
  }
}

spec fn has_had_its_turn(before: Grazer, after: Grazer) -> Bool {
  not before.body.is_burrowed
    and not after.body.is_burrowed
    and after.age % glance_ticks == before.turn_to_think()
}
