// Where the day's blooms open, and where one can be moved to.
import shading { Vec2, random }
import ./blooms { Bloom, radius }
import ./layout { Layout }
import ./pasture { Pasture, full_lichen }
import ./towers { Plain, radius_for }

pub const most_blooms = 3

// A bloom that's moved lands within this many paces of the place that was asked for.
const leeway: F32 = 2

// As many blooms as there's room for, least grazed first. The seed picks among
// places that are equally grazed.
pub fn at_dawn(pasture: Pasture, plain: Plain, seed: Int) -> List<Bloom> {
  claim result.size <= most_blooms
  claim every k, site in result { has_room(site, plain, result[..k]) }
  claim are_well_placed(result, plain.extent)

  corners = List.filled_by(pasture.plots.size, plot => {
    at = pasture.layout.corner_of(plot)

    // Equals are drawn by lot, with the odds against those toward the corners of the plain.
    cornered = (at.x / plain.extent.x * at.y / plain.extent.y).abs()
    (at, (grazed_around(at, pasture), random(seed *% 10_000 +% plot) + cornered))
  })

  var chosen = List<Bloom>()
  for (at, _) in corners.sorted_by(((_, rank)) => rank) {
    if chosen.size < most_blooms and has_room(at, plain, chosen) { chosen.push(at) }
  }

  chosen
}

// The nearest middle to a place that has room for one more bloom, if any is within the leeway.
pub fn near(wanted: Vec2, layout: Layout, plain: Plain, others: [Bloom]) -> Bloom? {
  claim if result is some(site) {
    (site - wanted).length() <= 2 and has_room(site, plain, others)
  }

  layout.plots_between(wanted - leeway, wanted + leeway)
    .map(plot => layout.corner_of(plot))
    .filter(at => (at - wanted).length() <= leeway and has_room(at, plain, others))
    .min_by(at => (at - wanted).length())
}

// How much of the lichen that a bloom would cover has been eaten, and hasn't grown back.
fn grazed_around(at: Vec2, pasture: Pasture) -> Int {
  blooms.plots_of(at, pasture.layout).sum(plot => full_lichen - pasture.plots[plot].lichen)
}

// A tower that's still rising counts at the size that it will be.
pub fn has_room(at: Vec2, plain: Plain, others: [Bloom]) -> Bool {
  at.x.abs() + radius <= plain.extent.x
    and at.y.abs() + radius <= plain.extent.y
    and others.all(other => (other - at).length() >= 2 * radius)
    and plain.towers.all(tower => {
      (tower.at - at).length() >= radius + radius_for(max(tower.goal, tower.height))
    })
}

// Each is wholly on the plain, and no two overlap.
pub spec fn are_well_placed(middles: [Bloom], extent: Vec2) -> Bool {
  every k, at in middles {
    at.x.abs() + radius <= extent.x
      and at.y.abs() + radius <= extent.y
      and every other in middles[..k] { (other - at).length() >= 2 * radius }
  }
}
