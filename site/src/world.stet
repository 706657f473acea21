// The whole world, which moves on one tick at a time. It holds nothing of the GPU's, so it outlives
// a GPU that's lost.
import ./grazers/herds { Herds }
import ./grazers/scene { Scene }
import ./land/lichen { Lichen }
import ./land/refuges
import ./land/shade { Shade }
import ./land/sky { Sky }
import ./land/towers { Plain }
import ./rules/ticks
import ./rules/watch { glance_ticks }

// The viewer arrives once the suns are well up.
const first_tick = 14 * ticks.per_second

pub type World {
  pub sky: Sky,
  pub plain: Plain,
  pub readonly herds: Herds,
  pub readonly lichen: Lichen = Lichen(),
}

// The herds start in the largest refuges, and have had a moment to spread out and look around.
pub fn World.new(is_tall: Bool) -> World {
  (sky, plain) = (Sky(first_tick), Plain.settled(is_tall))
  homes = refuges.survey(Shade.of(sky, plain.towers), plain).sorted_by(refuge => -refuge.area)
  var world = World { sky, plain, herds: Herds.new(herd => homes[herd % homes.size].center) }
  for _ in 0..2 * ticks.per_second { world.step() }
  world
}

pub fn World.shade(self) -> Shade { Shade.of(@sky, @plain.towers) }

pub fn World.step(edit self) {
  @herds.step(@scene())
  @graze()
  @sky.step()
  @plain.step()
}

fn World.graze(edit self) {
  for grazer in @herds.grazers {
    if grazer.is_grazing() {
      @lichen.crop(grazer.id, grazer.herd, grazer.gait.at, @sky.tick)
    } else {
      @lichen.lift(grazer.id)
    }
  }

  if @sky.tick % ticks.per_second == 0 { @lichen.regrow(@sky.tick) }
}

fn World.scene(self) -> Scene {
  shade = @shade()
  Scene {
    is_night: @sky.is_night(),
    plain: @plain,
    refuges: if @sky.tick % glance_ticks == 0 { refuges.survey(shade, @plain) } else { none },
    shade,
    neighbors: @herds.neighbors(@sky),
  }
}
