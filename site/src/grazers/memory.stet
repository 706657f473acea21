// What one grazer knows of the refuges around it. All of it comes from its own glances.
import shading { Vec2 }
import ../land/refuges { Refuge, RefugeId }
import ../rules/ticks { Ticks }
import ../rules/watch { Watch, glance_ticks }

// It can't make out a refuge that's more paces away than this.
pub const sight: F32 = 58

// It can keep up with a refuge that drifts at this many paces a second.
pub const trot: F32 = 5.5

// `drift` is how fast the center was seen to move, in paces a second, and `age` counts the ticks
// since the last glance. `food` is how many crumbs it could make out there then.
pub type Sighting {
  pub readonly id: RefugeId,
  pub readonly area: F32,
  pub readonly drift: Vec2 = Vec2.zero(),
  pub readonly is_new: Bool = true,
  pub readonly watch: Watch,
  pub readonly center: Vec2,
  pub readonly corners: List<Vec2>,
  pub readonly food: Int,
  pub readonly age: Size = 0,
}

pub type Memory { pub readonly sightings: List<Sighting> = [] }

pub fn Memory.new() -> Memory { Memory {} }

// Looks around from this place, and forgets whatever has gone or is out of sight.
pub fn Memory.glance(edit self, from: Vec2, refuges: [Refuge]) {
  claim is_glance(old self, self, from, refuges)
  claim @sightings.size == refuges.count(refuge => (refuge.center - from).length() <= sight)

  // The nearest come first, and that settles ties. Of two refuges that seem equally good, `choose`
  // and `Mind.home` both take the earlier one. The picture draws their rings in this order too.
  in_sight = refuges
    .filter(refuge => (refuge.center - from).length() <= sight)
    .sorted_by(refuge => (refuge.center - from).length())

  // Sorting neither makes up a refuge nor loses one.
  prove every refuge in in_sight {
    (refuge.center - from).length() <= sight and any other in refuges { identical(other, refuge) }
  }

  prove every refuge in refuges {
    if (refuge.center - from).length() <= sight {
      any other in in_sight { identical(other, refuge) }
    }
  }

  @sightings = in_sight.map(refuge => sighting_of(refuge, from, @find(refuge.id)))
  prove every k, refuge in in_sight {
    is_look_at(refuge, @sightings[k], old self)
      and @sightings[k].food == food_in_sight(refuge, from)
  }
}

fn sighting_of(refuge: Refuge, from: Vec2, before: Sighting?) -> Sighting {
  Refuge { id, center, area, corners, outline, .. } = refuge
  food = food_seen(refuge, from)
  earlier = before else return Sighting { id, area, center, corners, food, watch: Watch(outline) }
  var watch = earlier.watch
  watch.see(outline)
  drift = (center - earlier.center) / ticks.seconds(glance_ticks)
  Sighting { id, area, drift, is_new: false, center, corners, food, watch }
}

// The far end of a long refuge may be out of sight, though its middle isn't.
fn food_seen(refuge: Refuge, from: Vec2) -> Int {
  claim result == food_in_sight(refuge, from)

  var crumbs = 0
  for morsel in refuge.food {
    if (morsel.at - from).length() <= sight { crumbs += morsel.crumbs }
  }

  crumbs
}

pub fn Memory.step(edit self) {
  claim is_a_tick_older(old self, self)

  for edit sighting in @sightings { sighting.age += 1 }
}

pub fn Memory.find(self, id: RefugeId) -> Sighting? {
  @sightings.first_where(seen => seen.id == id)
}

// Where the middle is expected to be, this many seconds from now.
pub fn Sighting.center_in(self, seconds: F32) -> Vec2 {
  @center + @drift * (seconds + ticks.seconds(@age))
}

// How much longer it's expected to be of use: until its edges close, or it outruns a grazer.
pub fn Sighting.lasts(self) -> Ticks {
  // It's what the watched edges gave, less the time since the glance.
  spec until_closed = max(@watch.lasts() - @age, 0)
  spec speed = @drift.length()
  claim result <= until_closed
  claim if speed <= trot { result == until_closed }

  // If it was seen to move faster than a trot, it may sooner have gained half its width on a
  // grazer.
  claim if speed > trot {
    result == min(until_closed, ticks.of(@area.sqrt() / 2 / (speed - trot)))
  }

  // A roomy refuge that has been seen neither to move nor to narrow isn't expected to end.
  claim if @drift == Vec2.zero() and @watch.latest == @watch.earlier {
    result == max(ticks.horizon - @age, 0)
      or any span in @watch.latest { span.width() < watch.least_width }
  }

  gaining = @drift.length() - trot
  until_outrun = if gaining > 0 { ticks.of(@area.sqrt() / 2 / gaining) } else { ticks.horizon }
  min(max(@watch.lasts() - @age, 0), until_outrun)
}

// How far it is from the middle to the edge, in a direction whose length is 1.
pub fn Sighting.reach(self, toward: Vec2) -> F32 {
  var nearest = sight
  for k, corner in @corners {
    side = @corners[(k + 1) % @corners.size] - corner
    slant = toward.cross(side)

    // A side of almost no length has no direction to go by.
    if slant > 0.001 {
      nearest = min(nearest, (corner - @center).cross(side) / slant)
    }
  }

  max(nearest, 0)
}

// How far outside the refuge a place is thought to be. Inside, it's negative.
pub fn Sighting.distance_to(self, at: Vec2) -> F32 {
  offset = at - @center_in(0)
  offset.length() - @reach(offset.normalize() else refuges.axis(0))
}

// All that it knows after a glance comes from a refuge in sight, and from what it knew of that one.
// However many are in sight, it overlooks none.
pub spec fn is_glance(before: Memory, after: Memory, from: Vec2, refuges: [Refuge]) -> Bool {
  is_all_seen = every seen in after.sightings {
    any refuge in refuges {
      (refuge.center - from).length() <= sight
        and is_look_at(refuge, seen, before)
        and seen.food == food_in_sight(refuge, from)
    }
  }

  is_all_seen and every refuge in refuges {
    if (refuge.center - from).length() <= sight {
      any seen in after.sightings { seen.id == refuge.id }
    }
  }
}

spec fn food_in_sight(refuge: Refuge, from: Vec2) -> Int {
  refuge.food.filter(morsel => (morsel.at - from).length() <= sight).sum(morsel => morsel.crumbs)
}

spec fn is_look_at(refuge: Refuge, seen: Sighting, before: Memory) -> Bool {
  is_as_it_looks = seen.id == refuge.id
    and seen.age == 0
    and seen.watch.latest == refuge.outline
    and identical((seen.center, seen.area), (refuge.center, refuge.area))
    and identical(seen.corners, refuge.corners)

  has_moved_as_seen = if seen.is_new {
    not before.sightings.any(known => known.id == refuge.id)
      and seen.watch.earlier == refuge.outline
      and seen.drift == Vec2.zero()
  } else {
    any known in before.sightings {
      known.id == refuge.id
        and seen.watch.earlier == known.watch.latest
        and identical(seen.drift, (refuge.center - known.center) / ticks.seconds(glance_ticks))
    }
  }

  is_as_it_looks and has_moved_as_seen
}

pub spec fn is_a_tick_older(before: Memory, after: Memory) -> Bool {
  after.sightings.size == before.sightings.size and every k, known in before.sightings {
    after.sightings[k].age == known.age + 1
      and identical(Sighting { ..after.sightings[k], age: known.age }, known)
  }
}
