// All that a grazer can see in one tick. It has no sky, and nothing else that says how the suns
// will move, so a grazer has to find that out by watching.
import shading { Vec2 }
import ../land/refuges { Refuge, RefugeId }
import ../land/shade { Shade, Shadow }
import ../land/sky { Star }
import ../land/towers { Plain }
import ./parade { Parade }

// Another grazer that's above ground. `refuge` is the one that it's in, or is running for.
pub data Neighbor { id: Int, herd: Int, at: Vec2, refuge: RefugeId?, shadows: [Shadow; 2] }

pub fn Neighbor.shadow(self, star: Star) -> Shadow { @shadows[Int(star)] }

// Whether it's clearly nearer to this sun than a place is. Nothing is ever sunward of itself.
pub fn Neighbor.is_sunward_of(self, at: Vec2, star: Star) -> Bool {
  (at - @at).dot(@shadow(star).along) > 0.5
}

// `refuges` is only there in the ticks when the grazers glance around, and `parade` only at night.
pub data Scene {
  is_night: Bool,
  plain: Plain,
  shade: Shade,
  refuges: List<Refuge>?,
  neighbors: List<Neighbor>,
  parade: Parade? = none,
}
