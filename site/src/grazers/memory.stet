// What one grazer knows of the refuges around it. All of it comes from its own glances.
import shading { Vec2 }
import ../land/refuges { Refuge, RefugeId }
import ../rules/ticks { Ticks }
import ../rules/watch { Watch, axis_count, glance_ticks, marks_per_pace }

// It can't make out a refuge that's more paces away than this.
pub const sight: F32 = 58

// It keeps track of only the nearest few.
const most_sightings = 14

// It can keep up with a refuge that drifts at this many paces a second.
pub const trot: F32 = 5.5

// `drift` is how fast the center was seen to move, in paces a second, and `age` counts the ticks
// since the last glance.
pub type Sighting {
  pub readonly id: RefugeId,
  pub readonly area: F32,
  pub readonly drift: Vec2 = Vec2.zero(),
  pub readonly is_new: Bool = true,
  pub readonly watch: Watch,
  center: Vec2,
  age: Int = 0,
}

pub type Memory { pub readonly sightings: List<Sighting> = [] }

pub fn Memory.new() -> Memory { Memory {} }

// Looks around from this place, and forgets whatever has gone or is out of sight.
pub fn Memory.glance(edit self, from: Vec2, refuges: [Refuge]) {
  var nearest = refuges
    .filter(refuge => (refuge.center - from).length() <= sight)
    .sorted_by(refuge => (refuge.center - from).length())
  nearest.truncate(most_sightings)
  @sightings = nearest.map(refuge => sighting_of(refuge, @find(refuge.id)))
}

fn sighting_of(refuge: Refuge, before: Sighting?) -> Sighting {
  Refuge { id, center, area, outline } = refuge
  earlier = before else return Sighting { id, area, center, watch: Watch(outline) }
  var watch = earlier.watch
  watch.see(outline)
  drift = (center - earlier.center) / ticks.seconds(glance_ticks)
  Sighting { id, area, drift, is_new: false, center, watch }
}

pub fn Memory.step(edit self) {
  for edit sighting in @sightings { sighting.age += 1 }
}

pub fn Memory.find(self, id: RefugeId) -> Sighting? {
  @sightings.first_where(seen => seen.id == id)
}

// Where the middle is expected to be, this many seconds from now.
pub fn Sighting.center_in(self, seconds: F32) -> Vec2 {
  @center + @drift * (seconds + ticks.seconds(@age))
}

// How much longer it's expected to be of use: until its edges close, or it outruns a grazer.
pub fn Sighting.lasts(self) -> Ticks {
  gaining = @drift.length() - trot
  until_outrun = if gaining > 0 { ticks.of(@area.sqrt() / 2 / gaining) } else { ticks.horizon }
  min(max(@watch.lasts() - @age, 0), until_outrun)
}

// How far it is from the middle to the edge, in a direction whose length is 1.
pub fn Sighting.reach(self, toward: Vec2) -> F32 {
  var nearest = sight
  for k in 0..axis_count {
    (axis, span) = (refuges.axis(k), @watch.latest[k])
    slant = toward.dot(axis)
    if slant.abs() < 0.01 { continue }
    edge = F32(if slant > 0 { span.high } else { span.low }) / marks_per_pace
    nearest = min(nearest, (edge - @center.dot(axis)) / slant)
  }

  max(nearest, 0)
}

// How far outside the refuge a place is thought to be. Inside, it's negative.
pub fn Sighting.distance_to(self, at: Vec2) -> F32 {
  offset = at - @center_in(0)
  offset.length() - @reach(offset.normalize() else refuges.axis(0))
}
