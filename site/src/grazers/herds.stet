// All of the grazers. Other modules can't write the list, so these rules hold whatever they do.
import shading { Vec2, direction }
import ../land/layout { Layout }
import ../land/pasture { Pasture }
import ../land/sky { Sky }
import ../rules/belly
import ../rules/headcount { herd_count, herd_size, population }
import ./gait { Gait }
import ./grazer {
  Grazer, belly_unfed, has_chosen, has_felt_its_place, has_learned, has_only_eaten, has_watched,
}
import ./scene { Neighbor, Scene }

pub type Herds { pub readonly grazers: List<Grazer> }
  claim @grazers.size == population

// Gathers each herd around the place that `home` gives for it.
pub fn Herds.new(home: fn(Int) -> Vec2) -> Herds {
  grazers = List.filled_by(population, id => {
    herd = id / herd_size
    Grazer {
      id,
      herd,
      rank: id % herd_size,
      gait: Gait { at: home(herd) + direction(F32(id) * 0.7) * 2.5 },
    }
  })

  Herds { grazers }
}

// The middle of each herd.
pub fn Herds.centers(self) -> List<Vec2> {
  var centers = List.filled(herd_count, Vec2.zero())
  for grazer in @grazers { centers[grazer.herd] += grazer.gait.at / herd_size }
  centers
}

// In ticks.
pub fn Herds.mean_lead(self) -> Int { @grazers.sum(grazer => Int(grazer.mind.lead)) / population }

// The mean belly of one herd, or of them all, to the nearest percent.
pub fn Herds.mean_belly(self, herd: Int? = none) -> Int {
  bellies = @grazers.filter_map(grazer => if herd is none or grazer.herd == herd {
    Int(grazer.belly)
  } else {
    none
  })

  (bellies.sum() / bellies.size + belly.one_percent / 2) / belly.one_percent
}

pub data Census { above: Int, below: Int }

pub fn Herds.census(self) -> Census {
  // The number above and below ground never changes.
  claim result.above + result.below == population
  claim result.below == @grazers.count(grazer => grazer.body.is_burrowed)

  Census {
    above: @grazers.count(grazer => not grazer.body.is_burrowed),
    below: @grazers.count(grazer => grazer.body.is_burrowed),
  }
}

pub fn Herds.neighbors(self, sky: Sky) -> List<Neighbor> {
  @grazers.filter_map(grazer => grazer.as_neighbor(sky))
}

pub fn Herds.step(edit self, scene: Scene) {
  // They're the same animals as before. By day a burrowed one stays just where it is, and at night
  // none is left below.
  claim every k, before in old @grazers { @grazers[k].id == before.id }
  claim every k, before in old @grazers {
    if before.body.is_burrowed and not scene.is_night {
      @grazers[k].body.is_burrowed and identical(@grazers[k].gait, before.gait)
    }
  }

  claim if scene.is_night {
    every grazer in @grazers { not grazer.body.is_burrowed }
  }

  claim every k, before in old @grazers { has_felt_its_place(before, @grazers[k], scene) }
  claim every k, before in old @grazers { has_watched(before, @grazers[k], scene.refuges) }
  claim every k, before in old @grazers { has_learned(before, @grazers[k], scene.is_night) }
  claim every k, before in old @grazers {
    has_chosen(before, @grazers[k], scene.is_night, scene.shade)
  }

  claim every k, before in old @grazers { @grazers[k].belly == belly_unfed(before, scene.is_night) }

  for edit grazer in @grazers { grazer.step(scene) }
}

// They eat one after another, so each finds only what the others have left.
pub fn Herds.feed(edit self, edit pasture: Pasture, scene: Scene) {
  claim every k, before in old @grazers { has_only_eaten(before, @grazers[k], scene.is_night) }
  claim pasture.layout == old pasture.layout and pasture.plots.size == old pasture.plots.size

  // Each plot loses just what the bellies on it gain, so no mouthful is eaten twice.
  claim every plot, before in old pasture.plots {
    before.food() - pasture.plots[plot].food()
      == bellies_on(plot, pasture.layout, @grazers) - bellies_on(plot, pasture.layout, old @grazers)
  }

  for edit grazer in @grazers { grazer.eat(edit pasture, scene) }
}

spec fn bellies_on(plot: Int, layout: Layout, grazers: [Grazer]) -> Int {
  grazers.sum(grazer => if layout.plot_at(grazer.gait.at) == plot { Int(grazer.belly) } else { 0 })
}

// Gives each the belly that the page opens with.
pub fn Herds.start_bellies(edit self) {
  for edit grazer in @grazers { grazer.belly = belly.at_first }
}
