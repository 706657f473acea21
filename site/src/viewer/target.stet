// What a tap at a place would pick. The tap itself and the pointer's ring both go by this.
import shading { Vec2 }
import ../draw/creatures
import ../draw/stones
import ../grazers/grazer { Grazer }
import ../land/blooms { Bloom }
import ../land/pasture { Pasture }
import ../land/towers { Tower }
import ../world { World }
import ./bloom_move { BloomMove }
import ./turn { Turn }

// The last three are for a bloom's move, during which a tap picks nothing else.
pub type Target =
  | grazer(id: Int, at: Vec2)
  | tower(Tower)
  | ground
  | bloom(Bloom)
  | no_bloom
  | new_place_for(Bloom)

pub fn Target.at(
  place: Vec2,
  world: World,
  turn: Turn,
  followed: Grazer?,
  bloom_move: BloomMove,
) -> Target {
  match bloom_move {
    :off => grazer_or_tower_at(place, world, turn, followed) else :ground
    :choosing => if bloom_at(place, world.pasture) is some(bloom) {
      :bloom(bloom)
    } else {
      :no_bloom
    }
    :placing(bloom) => :new_place_for(bloom)
  }
}

// A grazer is picked wherever it's drawn, over stone too. Away from the stone, close by will do.
fn grazer_or_tower_at(place: Vec2, world: World, turn: Turn, followed: Grazer?) -> Target? {
  if creatures.drawn_at(world, turn, followed, place) is some(grazer) {
    return :grazer(grazer.id, grazer.gait.at)
  }

  if tower_at(place, world.plain.towers, turn) is some(tower) { return :tower(tower) }
  nearest = try world.herds.grazers.min_by(grazer => (grazer.gait.at - place).length())
  if (nearest.gait.at - place).length() < 2.4 { :grazer(nearest.id, nearest.gait.at) } else { none }
}

// The tower that's drawn at a place. Where two overlap, it's the one in front.
pub fn tower_at(place: Vec2, towers: [Tower], turn: Turn) -> Tower? {
  towers
    .filter(
      tower => tower.goal > 0
        and stones.depth_in_picture(turn.tower(tower), turn.place(place)) > -0.5
    )
    .max_by(tower => turn.place(tower.at).y)
}

// The bloom that's drawn at a place. Nothing is drawn of one that has been eaten up.
fn bloom_at(place: Vec2, pasture: Pasture) -> Bloom? {
  pasture.blooms.first_where(
    bloom => (bloom - place).length() <= blooms.radius and pasture.has_petals(bloom)
  )
}
