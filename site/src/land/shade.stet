// The shadows on the ground at one moment. The grazers feel the same shapes that are drawn.
import shading { Vec2 }
import ./sky { Sky, Star, Sun }
import ./towers { Tower }

// A stripe with round ends. It starts under whatever casts it, and `along` has a length of 1.
pub data Shadow { from: Vec2, along: Vec2, length: F32, radius: F32 }

pub fn Shadow.cast(sun: Sun, from: Vec2, radius: F32, tallness: F32) -> Shadow {
  Shadow { from, along: sun.away(), length: sun.reach(tallness), radius }
}

pub fn Shadow.tip(self) -> Vec2 { @from + @along * @length }

// How far inside the shadow a place is. Outside, it's negative.
pub fn Shadow.depth(self, at: Vec2) -> F32 {
  offset = at - @from
  @radius - (offset - @along * shading.clamp(offset.dot(@along), 0, @length)).length()
}

// The towers' shadows, in the towers' order. `red` has those that hide the red sun, and so look
// blue. At night there are none.
pub data Shade { red: List<Shadow> = [], blue: List<Shadow> = [] }

pub fn Shade.of(sky: Sky, towers: [Tower]) -> Shade {
  if sky.is_night() { return Shade {} }
  Shade { red: shadows_of(towers, sky.sun(:red)), blue: shadows_of(towers, sky.sun(:blue)) }
}

fn shadows_of(towers: [Tower], sun: Sun) -> List<Shadow> {
  towers.map(tower => Shadow.cast(sun, tower.at, tower.radius(), tower.height))
}

pub fn Shade.hides(self, star: Star, at: Vec2) -> Bool {
  match star {
    :red => @red.any(shadow => shadow.depth(at) >= 0)
    :blue => @blue.any(shadow => shadow.depth(at) >= 0)
  }
}

// How many of the suns reach a place by day.
pub fn Shade.suns_on(self, at: Vec2) -> Int { Star.all.count(star => not @hides(star, at)) }
