// The blooms, each of which is drawn as a bed of flowers that shrink as their plots are eaten.
import shading { Quad, Rgba, Vec2, direction, rgb, saturate }
import ../land/blooms { Bloom }
import ../land/layout { Layout }
import ../viewer/turn { Turn }
import ../world { World }
import ./light { Light }
import ./shadows
import ./stones

const flowers_in_a_spiral = 34
const widest: F32 = 0.95

// A smaller flower is easily missed, when the whole plain is in view.
const least_radius: F32 = 0.9
const least_radius_in_pixels: F32 = 3

const petal = rgb(1, 0.25, 0.02)
const heart = rgb(1, 0.9, 0.35)
const leaf = rgb(0.01, 0.09, 0.04)

// One that `is_in_front` is drawn over the towers and the grazers.
pub data Flower { at: Vec2, radius: F32, twist: F32, is_in_front: Bool = false }

// A bloom with any petals can be moved, so it always has a flower that's plain to see. `pixel` is
// the width of one, in paces.
pub fn all(world: World, turn: Turn, pixel: F32 = 0) -> List<Flower> {
  least = max(least_radius, least_radius_in_pixels * pixel)
  world.pasture.blooms.flat_map(bloom => {
    bed = bed_of(bloom, world, turn)
    if bed.any(flower => flower.radius >= least and is_in_the_open(flower.at, world, turn)) {
      return bed
    }

    largest = bed.max_by(flower => flower.radius) else return []
    bed.filter(flower => flower != largest)
      + [Flower { ..largest, radius: max(largest.radius, least), is_in_front: true }]
  })
}

// They unfold as the suns rise, and wither as they set.
fn bed_of(bloom: Bloom, world: World, turn: Turn) -> List<Flower> {
  (pasture, unfolded) = (world.pasture, saturate(world.sky.daylight() * 8))
  var flowers = List<Flower>()
  for k, at in places_in(bloom, pasture.layout) {
    plot = pasture.layout.plot_at(at) else panic("blooms open on the plain")
    left = F32(pasture.plots[plot].petals * blooms.plot_count) / blooms.food
    if left > 0 {
      flowers.push(Flower {
        at: turn.place(at),
        radius: widest * left.sqrt() * unfolded,
        twist: F32(k),
      })
    }
  }

  flowers
}

// They grow in a spiral, and each plot that it misses has one of its own.
fn places_in(bloom: Bloom, layout: Layout) -> List<Vec2> {
  spiral = List.filled_by(flowers_in_a_spiral, k => {
    from_middle = ((F32(k) + 0.5) / flowers_in_a_spiral).sqrt() * (blooms.radius - 0.6)
    bloom + direction(F32(k) * 2.4) * from_middle
  })

  reached = spiral.filter_map(at => layout.plot_at(at))
  missed = blooms.plots_of(bloom, layout).filter(plot => not reached.has(plot))
  spiral + missed.map(plot => bloom.mix(layout.middle_of(plot), 0.9))
}

// Whether a place in the picture is well clear of every tower, grazer and burrow.
fn is_in_the_open(at: Vec2, world: World, turn: Turn) -> Bool {
  world.plain.towers.all(tower => stones.depth_in_picture(turn.tower(tower), at) < -1.5)
    and world.herds.grazers.all(grazer => (turn.place(grazer.gait.at) - at).length() > 3)
}

pub fn Flower.quad(self, light: Light) -> Quad { Quad.square(@at, @radius * 1.2 + light.pixel) }

// It keeps most of its color in a shadow, so that a bloom never looks like shade. One that's in
// front keeps some in the twilight too.
pub fn Flower.color_at(self, at: Vec2, shadow: Rgba, light: Light) -> Rgba {
  (offset, distance) = (at - @at, (at - @at).length())
  lobe = (offset.y.atan2(offset.x + 0.0001) * 2.5 + @twist).cos().abs()
  inside = @radius * (0.55 + 0.4 * lobe) - distance
  color =
    leaf.mix(petal, light.coverage(inside)).mix(heart, light.coverage(@radius * 0.3 - distance))
  lit = light.color(shadows.suns_at(shadows.tower_depths(shadow), 0.3)) * 0.3
    + 0.65 * max(light.daylight, if @is_in_front { 0.4 } else { 0 })
    + 0.05
  (color * lit).with_alpha(light.coverage(inside + @radius * 0.2))
}
