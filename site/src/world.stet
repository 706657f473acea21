// The whole world, which moves on one tick at a time. It holds nothing of the GPU's, so it outlives
// a GPU that's lost.
import ./grazers/herds { Herds }
import ./grazers/parade { Parade }
import ./grazers/scene { Scene }
import ./land/lichen { Lichen }
import ./land/refuges
import ./land/shade { Shade }
import ./land/sky { Sky }
import ./land/towers { Plain }
import ./rules/ticks
import ./rules/watch { glance_ticks }

// The viewer arrives once the suns are well up.
const first_tick = 14 * ticks.per_second

pub type World {
  pub sky: Sky,
  pub plain: Plain,
  pub readonly herds: Herds,
  pub readonly lichen: Lichen = Lichen(),
  parade: Parade? = none,
}

// The herds start in the largest refuges, and have had a moment to spread out and look around.
pub fn World.new(is_tall: Bool) -> World {
  (sky, plain) = (Sky(first_tick), Plain.settled(is_tall))
  homes = refuges.survey(Shade.of(sky, plain.towers), plain).sorted_by(refuge => -refuge.area)
  var world = World { sky, plain, herds: Herds.new(herd => homes[herd % homes.size].center) }
  for _ in 0..2 * ticks.per_second { world.step() }
  world
}

pub fn World.shade(self) -> Shade { Shade.of(@sky, @plain.towers) }

pub fn World.step(edit self) {
  @lead_parade()
  @herds.step(@scene())
  @graze()
  @sky.step()
  @plain.step()
}

fn World.lead_parade(edit self) {
  if not @sky.is_night() {
    @parade = none
  } else if edit @parade is some(under_way) {
    under_way.seconds += ticks.seconds(1)
  } else {
    @parade = parade.plan(@plain, @herds.centers(), @sky.day())
  }
}

fn World.graze(edit self) {
  for grazer in @herds.grazers {
    if grazer.is_grazing() and @parade?.is_breaking_up() != true {
      @lichen.crop(grazer.id, grazer.herd, grazer.gait.at, @sky.tick)
    } else {
      @lichen.lift(grazer.id)
    }
  }

  if @sky.tick % ticks.per_second == 0 { @lichen.regrow(@sky.tick) }
}

fn World.scene(self) -> Scene {
  shade = @shade()
  Scene {
    is_night: @sky.is_night(),
    plain: @plain,
    refuges: if @sky.tick % glance_ticks == 0 { refuges.survey(shade, @plain) } else { none },
    shade,
    neighbors: @herds.neighbors(@sky),
    parade: @parade,
  }
}
