// At night the whole plain is cool. Each herd finds a clearing, and files around it in a rosette.
import math { tau }
import shading { Vec2, direction, random, vec2 }
import ../land/towers { Plain }

const widest: F32 = 14
const patterns: [F32; _] = [-5, 5, -4, -3, 6, -6, 4]
const lap_seconds: F32 = 21

// This long after dusk, dawn is near. The herds know that by instinct, and not from the sky.
const last_seconds: F32 = 27.5

// Each grazer walks this many seconds behind the one in front.
const gap_seconds: F32 = 0.55

// `twirls` is how many times the line circles back in a lap, and a negative number turns its loops
// outward. `loop_size` is their share of the radius.
pub data Rosette { center: Vec2, radius: F32, twirls: F32, loop_size: F32, start: F32 }

// Where the grazer with this rank in its herd should be, this long after dusk.
fn Rosette.place(self, rank: Int, seconds: F32) -> Vec2 {
  angle = (seconds - F32(rank) * gap_seconds) / lap_seconds * tau
  offset = direction(angle) * (1 - @loop_size) + direction(angle * @twirls) * @loop_size
  @center + offset.rotate(direction(@start)) * @radius
}

// `seconds` are counted from dusk.
pub data Parade { rosettes: List<Rosette>, seconds: F32 = 0 }

pub fn Parade.is_breaking_up(self) -> Bool { @seconds >= last_seconds }

// Before dawn, each herd hurries in from the edges of the plain, where no shadows may cross.
pub fn Parade.place(self, herd: Int, rank: Int, seconds_ahead: F32) -> Vec2 {
  rosette = @rosettes[herd]
  place = rosette.place(rank, @seconds + seconds_ahead)
  if @is_breaking_up() { place - rosette.center * 0.5 } else { place }
}

// A rosette for each herd, near to where it is. The seed gives each night different ones.
pub fn plan(plain: Plain, herds_at: [Vec2], seed: Int) -> Parade {
  var rosettes = List<Rosette>()
  for herd, at in herds_at {
    center = places_on(plain)
        .max_by(place => room_at(place, plain, rosettes) - (place - at).length() * 0.05)
      else at
    chance = random(seed *% 100 +% herd)
    twirls = patterns[(seed +% herd).floor_mod(patterns.size)]
    rosettes.push(Rosette {
      center,
      radius: max(room_at(center, plain, rosettes) - 1.5, 5),
      twirls,
      loop_size: 0.16 + 0.75 / twirls.abs() + chance * 0.05,
      start: chance * 100,
    })
  }

  Parade { rosettes }
}

fn places_on(plain: Plain) -> List<Vec2> {
  List.filled_by(31 * 31, k => vec2(F32(k % 31 - 15), F32(k / 31 - 15)) / 15 * plain.extent)
}

// How far a place is from the nearest tower, rosette or edge of the plain.
fn room_at(place: Vec2, plain: Plain, rosettes: [Rosette]) -> F32 {
  to_edges = plain.extent - place.abs()
  var room = min(widest, min(to_edges.x, to_edges.y))
  for tower in plain.towers {
    room = min(room, (tower.at - place).length() - tower.radius() - 1.5)
  }

  for other in rosettes {
    room = min(room, (other.center - place).length() - other.radius)
  }

  room
}
