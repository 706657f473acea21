// The blooms, each of which is drawn as a bed of flowers that shrink as their plots are eaten.
import shading { Quad, Rgba, Vec2, direction, rgb, saturate }
import ../land/blooms
import ../viewer/turn { Turn }
import ../world { World, bloom_food }
import ./light { Light }
import ./shadows

const flowers_in_a_bloom = 34
const widest: F32 = 0.95

const petal = rgb(1, 0.25, 0.02)
const heart = rgb(1, 0.9, 0.35)
const leaf = rgb(0.01, 0.09, 0.04)

pub data Flower { at: Vec2, radius: F32, twist: F32 }

// They unfold as the suns rise, and wither as they set.
pub fn all(world: World, turn: Turn) -> List<Flower> {
  (pasture, unfolded) = (world.pasture, saturate(world.sky.daylight() * 8))
  var flowers = List<Flower>()
  for bloom in pasture.blooms {
    for k in 0..flowers_in_a_bloom {
      from_middle = ((F32(k) + 0.5) / flowers_in_a_bloom).sqrt() * (blooms.radius - 0.6)
      at = bloom + direction(F32(k) * 2.4) * from_middle
      plot = pasture.layout.plot_at(at) else panic("blooms open on the plain")
      left = F32(pasture.plots[plot].petals * blooms.plot_count) / bloom_food
      if left > 0 {
        flowers.push(Flower {
          at: turn.place(at),
          radius: widest * left.sqrt() * unfolded,
          twist: F32(k),
        })
      }
    }
  }

  flowers
}

pub fn Flower.quad(self, light: Light) -> Quad { Quad.square(@at, @radius * 1.2 + light.pixel) }

// It keeps most of its color in a shadow, so that a bloom never looks like shade.
pub fn Flower.color_at(self, at: Vec2, shadow: Rgba, light: Light) -> Rgba {
  (offset, distance) = (at - @at, (at - @at).length())
  lobe = (offset.y.atan2(offset.x + 0.0001) * 2.5 + @twist).cos().abs()
  inside = @radius * (0.55 + 0.4 * lobe) - distance
  color =
    leaf.mix(petal, light.coverage(inside)).mix(heart, light.coverage(@radius * 0.3 - distance))
  lit = light.color(shadows.suns_at(shadows.tower_depths(shadow), 0.3)) * 0.3
    + 0.65 * light.daylight
    + 0.05
  (color * lit).with_alpha(light.coverage(inside + @radius * 0.2))
}
