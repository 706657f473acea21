// The whole world, which moves on one tick at a time. It holds nothing of the GPU's, so it outlives
// a GPU that's lost.
import ./land/shade { Shade }
import ./land/sky { Sky }
import ./land/towers { Plain }
import ./rules/ticks

// The viewer arrives once the suns are well up.
const first_tick = 14 * ticks.per_second

pub type World { pub sky: Sky, pub plain: Plain }

pub fn World.new(is_tall: Bool) -> World {
  World { sky: Sky(first_tick), plain: Plain.settled(is_tall) }
}

pub fn World.shade(self) -> Shade { Shade.of(@sky, @plain.towers) }

pub fn World.step(edit self) {
  @sky.step()
  @plain.step()
}
