// All that a grazer can see in one tick. It has no sky, and nothing else that says how the suns
// will move, so a grazer has to find that out by watching.
import shading { Vec2 }
import ../land/refuges { Refuge, RefugeId }
import ../land/shade { Shade }
import ../land/towers { Plain }

// Another grazer that's above ground. `refuge` is the one that it's in, or is running for.
pub data Neighbor { id: Int, herd: Int, at: Vec2, refuge: RefugeId? }

// `refuges` is only there in the ticks when the grazers glance around.
pub data Scene {
  is_night: Bool,
  plain: Plain,
  shade: Shade,
  refuges: List<Refuge>?,
  neighbors: List<Neighbor>,
}
