// The whole world, which moves on one tick at a time. It holds nothing of the GPU's, so it outlives
// a GPU that's lost.
import shading { Vec2 }
import ./diary { Diary, Entry }
import ./grazers/grazer { Grazer, belly_unfed, has_chosen, has_learned, has_watched }
import ./grazers/herds { Herds }
import ./grazers/parade { Parade }
import ./grazers/scene { Scene }
import ./land/blooms { Bloom }
import ./land/figures { Figures }
import ./land/pasture { Pasture, petals_in }
import ./land/refuges
import ./land/shade { Shade, Shadow }
import ./land/sites
import ./land/sky { Sky, Sun, daylight_ticks }
import ./land/towers { Plain }
import ./rules/body { Cover, Overhead }
import ./rules/headcount
import ./rules/ticks
import ./rules/watch { glance_ticks }

// The viewer arrives once the suns are well up.
const first_tick = 14 * ticks.per_second

pub type World {
  pub sky: Sky,
  pub plain: Plain,
  pub readonly herds: Herds,
  pub readonly pasture: Pasture,
  pub readonly figures: Figures = Figures(),
  pub readonly diary: Diary = Diary(),
  parade: Parade? = none,
  day_of_last_move: Int? = none,
}

// The herds start in the largest refuges, and have had a moment to spread out and look around.
pub fn World.new(is_tall: Bool) -> World {
  (sky, plain) = (Sky(first_tick), Plain.settled(is_tall))
  homes = refuges.survey(Shade.of(sky, plain.towers), plain).sorted_by(refuge => -refuge.area)
  var world = World {
    sky,
    plain,
    herds: Herds.new(herd => homes[herd % homes.size].center),
    pasture: Pasture(plain.extent),
  }

  for _ in 0..2 * ticks.per_second { world.step() }
  world.herds.start_bellies()
  world.open_blooms()
  world
}

pub fn World.shade(self) -> Shade { Shade.of(@sky, @plain.towers) }

pub fn World.step(edit self) {
  claim @sky.tick == old @sky.tick + 1

  // Each grazer lives through the sky's own night, or else feels the shadows where it stands.
  claim every k, before in old @herds.grazers {
    after = @herds.grazers[k]
    after.body == before.body.after((old self).overhead_of(after))
  }

  // Night brings every grazer up, and until then a burrowed one stays where it is.
  claim every k, before in old @herds.grazers {
    after = @herds.grazers[k]
    if old @sky.is_night() {
      after.body.can_rest()
    } else if before.body.is_burrowed {
      after.body.is_burrowed and identical(after.gait, before.gait)
    }
  }

  // By day, none rests outside the towers' full shade without using up its time behind others.
  claim every k, before in old @herds.grazers {
    after = @herds.grazers[k]
    if after.body.can_rest() and not old @sky.is_night() {
      (old self).overhead_of(after) == :day(:tower, :tower)
        or after.body.shelter_left < before.body.shelter_left
    }
  }

  // They glance at the shadows as they lie now, and just as often as their forecasts suppose.
  claim every k, before in old @herds.grazers {
    if old @sky.tick % glance_ticks == 0 {
      in_view =
        refuges.survey_with_food(Shade.of(old @sky, old @plain.towers), old @plain, old @pasture)
      has_watched(before, @herds.grazers[k], in_view)
    } else {
      has_watched(before, @herds.grazers[k], none)
    }
  }

  // Each judges a dash by its own body and memory, and by the shadows as they lie now.
  claim every k, before in old @herds.grazers {
    has_chosen(
      before,
      @herds.grazers[k],
      old @sky.is_night(),
      Shade.of(old @sky, old @plain.towers),
    )
  }

  // Hot as it really is, none sets out on a run that it expects to overheat on, unless it expects
  // to overheat sooner by staying. Even then it's in both suns, or its refuge won't outlast the
  // run.
  claim every k, before in old @herds.grazers {
    (plan, heat) = (@herds.grazers[k].mind.plan, before.body.heat)
    if plan is :dashing(_, dash) and plan != before.mind.plan and dash.going.overheats(heat) {
      dash.staying.endurance(heat) < dash.going.endurance(heat)
        and (before.body.suns == 2
          or dash.staying.in_sun == 0 and dash.staying.in_shade < dash.going.in_sun)
    }
  }

  // Hunger never starts such a run, however bad staying looks.
  claim every k, before in old @herds.grazers {
    plan = @herds.grazers[k].mind.plan
    if plan is :dashing(_, dash) and plan != before.mind.plan and dash.is_for_food {
      not dash.going.overheats(before.body.heat)
    }
  }

  // Each learns from what has just happened to it, and from nothing else.
  claim every k, before in old @herds.grazers {
    has_learned(before, @herds.grazers[k], old @sky.is_night())
  }

  // A belly falls by day above ground. It gains only by day, while its grazer can rest.
  claim every k, before in old @herds.grazers {
    (after, unfed) = (@herds.grazers[k], belly_unfed(before, old @sky.is_night()))
    after.belly == unfed
      or after.belly > unfed and after.body.can_rest() and not old @sky.is_night()
  }

  // Only dawn renews the viewer's move, and between dawn and dusk no bloom stirs by itself.
  claim if @can_move_bloom() and not old @can_move_bloom() { @sky.since_dawn() == 0 }
  claim if @sky.since_dawn() != 0 and @sky.since_dawn() != daylight_ticks {
    identical(@pasture.blooms, old @pasture.blooms)
  }

  @lead_parade()
  scene = @scene()
  @herds.step(scene)
  @pasture.grow()
  @herds.feed(edit @pasture, scene)
  @crop_figures()
  @sky.step()
  @plain.step()
  if @sky.since_dawn() == 0 { @open_blooms() }
  if @sky.since_dawn() == daylight_ticks { @end_day() }
}

// The night's first tick is still to come, so all who burrowed today are still underground.
fn World.end_day(edit self) {
  opened = @pasture.blooms.size * blooms.food
  eaten = opened - @pasture.petals_left()
  @diary.add(Entry {
    day: @sky.day(),
    belly: @herds.mean_belly(),
    eaten: if opened > 0 { (eaten * 100 + opened / 2) / opened } else { none },
    burrowings: @herds.census().below,
    lead: @herds.mean_lead(),
  })

  @pasture.wither()
}

fn World.open_blooms(edit self) {
  for site in sites.at_dawn(@pasture, @plain, @sky.day()) { @pasture.open_bloom(site, blooms.food) }
}

pub fn World.can_move_bloom(self) -> Bool {
  not @sky.is_night() and @day_of_last_move != @sky.day()
}

// Moves one of the pasture's blooms to about this place. Returns false if there's no room there,
// nothing left of the bloom, or no move to be had.
pub fn World.move_bloom(edit self, bloom: Bloom, wanted: Vec2) -> Bool {
  claim if result {
    old @can_move_bloom() and not @can_move_bloom()
  } else {
    identical(self, old self)
  }

  claim identical(self, World {
    ..old self,
    pasture: @pasture,
    day_of_last_move: @day_of_last_move,
  })

  // That bloom alone moves, to a place that's near the one wanted and has the room that dawn asks
  // for.
  claim if result {
    others = (old @pasture).blooms_but(bloom)
    @pasture.blooms.last() is some(site)
      and identical(@pasture.blooms, others + [site])
      and (site - wanted).length() <= 2
      and sites.has_room(site, @plain, others)
  }

  // The move is never spent on a bloom that has been eaten up.
  claim if result { (old @pasture).has_petals(bloom) }

  claim if old @has_tidy_blooms() { @has_tidy_blooms() }
  claim petals_in(@pasture.plots) == petals_in(old @pasture.plots)
  claim every k, before in old @pasture.plots { @pasture.plots[k].lichen == before.lichen }

  if not @can_move_bloom() or not @pasture.has_petals(bloom) { return false }
  site = sites.near(wanted, @pasture.layout, @plain, @pasture.blooms_but(bloom)) else return false
  @pasture.move_bloom(bloom, site)
  @day_of_last_move = @sky.day()
  true
}

fn World.lead_parade(edit self) {
  if not @sky.is_night() {
    @parade = none
  } else if edit @parade is some(under_way) {
    under_way.seconds += ticks.seconds(1)
  } else {
    @parade = parade.plan(@plain, @herds.centers(), @sky.day())
  }
}

fn World.crop_figures(edit self) {
  // A line is only cropped under a grazer that can rest.
  claim before Figures.crop(_, _, _, at, _) {
    any grazer in old @herds.grazers { identical(grazer.gait.at, at) and grazer.body.can_rest() }
  }

  for grazer in @herds.grazers {
    if grazer.is_grazing() and @parade?.is_breaking_up() != true {
      @figures.crop(grazer.id, grazer.herd, grazer.gait.at, @sky.tick)
    } else {
      @figures.lift(grazer.id)
    }
  }

  if @sky.tick % ticks.per_second == 0 { @figures.drop_faded(@sky.tick) }
}

fn World.scene(self) -> Scene {
  shade = @shade()
  Scene {
    is_night: @sky.is_night(),
    plain: @plain,
    refuges: if @sky.tick % glance_ticks == 0 {
      refuges.survey_with_food(shade, @plain, @pasture)
    } else {
      none
    },
    shade,
    neighbors: @herds.neighbors(@sky),
    parade: @parade,
  }
}

pub spec fn World.has_tidy_blooms(self) -> Bool {
  sites.are_well_placed(@pasture.blooms, @plain.extent)
}

// What's over a grazer, worked out from the sky, the towers and the herds, without any Scene.
spec fn World.overhead_of(self, grazer: Grazer) -> Overhead {
  if @sky.is_night() { return :night }
  :day(@cover_of(grazer, @sky.sun(:red)), @cover_of(grazer, @sky.sun(:blue)))
}

spec fn World.cover_of(self, grazer: Grazer, sun: Sun) -> Cover {
  at = grazer.gait.at
  is_behind_tower = any tower in @plain.towers {
    Shadow.cast(sun, tower.at, tower.radius(), tower.height).depth(at) >= 0
  }

  is_behind_another = any other in @herds.grazers {
    other.id != grazer.id
      and not other.body.is_burrowed
      and (at - other.gait.at).dot(sun.away()) > 0.5
      and other.gait.shadow(sun).depth(at) >= 0
  }

  if is_behind_tower { :tower } else if is_behind_another { :neighbor } else { :open }
}
