// The plain, and the stone towers that stand on it. Places are measured in paces from the middle of
// the plain, with y running down the picture.
import shading { Vec2, vec2 }

pub const most_towers = 20
pub const least_height: F32 = 11
pub const most_height: F32 = 28

// A grazer can always squeeze between two towers, or between a tower and the edge of the plain.
const least_gap: F32 = 2.5

// `height` follows `goal`, so that a tower rises and sinks smoothly.
pub data Tower { id: Int, at: Vec2, height: F32, goal: F32 }

// A taller tower is stouter too.
pub fn Tower.radius(self) -> F32 { radius_for(@height) }

pub fn radius_for(height: F32) -> F32 { max(height, 0).sqrt() * 1.08 }

// `extent` is half of the plain's width and height.
pub type Plain {
  pub readonly extent: Vec2,
  pub readonly towers: List<Tower> = [],
  next_id: Int = 0,
}
  claim @towers.size <= most_towers
  // Refuges are known by their towers' ids, so one that was shared would mix up two refuges.
  claim every k, tower in @towers {
    tower.id < @next_id and every other in @towers[..k] { other.id != tower.id }
  }

pub fn Plain.new(extent: Vec2) -> Plain { Plain { extent } }

// The plain that the viewer first sees. It's turned on its side for a tall window.
pub fn Plain.settled(is_tall: Bool) -> Plain {
  var plain = Plain(if is_tall { vec2(42, 68) } else { vec2(68, 42) })
  for (x, y, height) in first_towers {
    _ = plain.raise(if is_tall { vec2(y, x) } else { vec2(x, y) }, height)
  }

  for edit tower in plain.towers { tower.height = tower.goal }
  plain
}

const first_towers: [(F32, F32, F32); _] = [
  (-50, -4, 16),
  (-32, -25, 15),
  (-34, 26, 17),
  (-15, 2, 14),
  (4, -24, 18),
  (6, 29, 16),
  (22, 4, 15),
  (44, -20, 16),
  (48, 22, 18),
]

// Starts a tower, and returns its id. It's none if there's no room here, or the plain has its fill.
pub fn Plain.raise(edit self, at: Vec2, height: F32) -> Int? {
  if @towers.size >= most_towers or not @has_room(@next_id, at, height) { return none }
  @towers.push(Tower { id: @next_id, at, height: 0, goal: height })
  @next_id += 1
  @next_id - 1
}

// Makes a tower taller, as far as the limit and its neighbors allow.
pub fn Plain.heighten(edit self, id: Int, by: F32) {
  index = @towers.find_where(tower => tower.id == id and tower.goal > 0) else return
  goal = min(@towers[index].goal + by, most_height)
  if @has_room(id, @towers[index].at, goal) { @towers[index].goal = goal }
}

pub fn Plain.sink(edit self, id: Int) {
  for edit tower in @towers {
    if tower.id == id { tower.goal = 0 }
  }
}

pub fn Plain.step(edit self) {
  for edit tower in @towers {
    tower.height += ((tower.goal - tower.height) * 0.06).clamp(-0.2, 0.25)
  }

  @towers.retain(tower => tower.goal > 0 or tower.height > 0.2)
}

fn Plain.has_room(self, id: Int, at: Vec2, height: F32) -> Bool {
  clearance = radius_for(height) + least_gap
  at.x.abs() + clearance <= @extent.x
    and at.y.abs() + clearance <= @extent.y
    and @towers.all(other => {
      other.id == id
        or (other.at - at).length() >= clearance + radius_for(max(other.goal, other.height))
    })
}

// The nearest place where something this wide is on the plain and clear of the stone.
pub fn Plain.clear_of_stone(self, at: Vec2, radius: F32) -> Vec2 {
  var place = at.min(@extent - radius).max(@extent * -1 + radius)
  for tower in @towers {
    (offset, least) = (place - tower.at, tower.radius() + radius)
    if offset.length_squared() < least * least {
      place = tower.at + (offset.normalize() else vec2(0, 1)) * least
    }
  }

  place
}
