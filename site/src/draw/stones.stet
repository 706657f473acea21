// The towers, each of which is drawn as a stack of weathered slabs.
import math { tau }
import shading {
  Quad, Rgba, Vec2, Vec3, direction, fract, noise, random, rgb, saturate, smoothstep, vec2,
}
import ../land/towers { Tower }
import ./light { Light, lean }

const slab_height: F32 = 4.2
const facets = 8

// `foot` is the middle of its underside in the picture, and its top is drawn `rise` further up.
pub data Slab { foot: Vec2, radius: F32, rise: F32, seed: F32 }

// The slabs of all the towers, in the order to draw them.
pub fn slabs(towers: [Tower]) -> List<Slab> {
  towers.sorted_by(tower => tower.at.y).flat_map(slabs_of)
}

// A tower grows from the ground, so its slabs are counted from the top.
fn slabs_of(tower: Tower) -> List<Slab> {
  count = (tower.height / slab_height).ceil().to_int_clamped(0, 99)
  List.filled_by(count, level => {
    from_top = count - 1 - level
    top = tower.height - F32(from_top) * slab_height
    bottom = max(top - slab_height, 0)
    seed = random(tower.id *% 100 +% from_top)
    taper = bottom / tower.height
    Slab {
      foot: tower.at + vec2((seed - 0.5) * 0.9 * taper, -bottom * lean),
      radius: tower.radius() * (1 - taper * (0.2 + seed * 0.16)),
      rise: (top - bottom) * lean,
      seed,
    }
  })
}

// How far inside a tower's part of the picture a place is, roughly. Outside, it's negative.
pub fn depth_in_picture(tower: Tower, at: Vec2) -> F32 {
  offset = at - tower.at
  up = shading.clamp(-offset.y, 0, tower.height * lean)
  tower.radius() * 0.88 - (offset + vec2(0, up)).length()
}

pub fn Slab.quad(self) -> Quad {
  Quad.square(@foot - vec2(0, @rise / 2), @radius * 1.15 + @rise / 2 + 0.8)
}

pub fn Slab.color_at(self, at: Vec2, light: Light) -> Rgba {
  cut = @cut_at(at - @foot)
  on_top = at - @foot + vec2(0, @rise)
  grain = noise(on_top * 0.9 + @seed * 50) + noise(on_top * vec2(2.5, 5)) * 0.5 - 0.75
  stone = rgb(0.36, 0.36, 0.4).mix(rgb(0.56, 0.52, 0.5), @seed) * (1 + grain * 0.25)

  // The top has a worn, bright rim, and the side darkens toward the slab below.
  top = light.color(vec2(1, 1)) * (1.12 + smoothstep(0.45, 0.2, cut.inside_top) * 0.4)
  side = light.color(light.suns_facing(Vec3.of(cut.facing, 0)))
    * (0.95 - 0.5 * saturate(-cut.inside_top / (@rise + 0.01)))
  is_top = light.coverage(cut.inside_top)
  skylight = rgb(0.035, 0.05, 0.1) * shading.mix(0.55 - cut.facing.x * 0.5, 1.5, is_top)
  lit = stone * (side.mix(top, is_top) + skylight)

  // Around the slab is the soft dark of its contact with what it stands on.
  coverage = light.coverage(cut.inside)
  contact = smoothstep(-0.7, 0.2, cut.inside_foot) * 0.4
  (lit * coverage).with_alpha(max(coverage, contact))
}

// How far a place is inside a slab's underside, its top and its whole outline, and which way the
// side faces there.
data Cut { inside_foot: F32, inside_top: F32, inside: F32, facing: Vec2 }

// A slab is what's left after straight cuts have been made all around it.
fn Slab.cut_at(self, offset: Vec2) -> Cut {
  var cut = Cut {
    inside_foot: @radius,
    inside_top: @radius,
    inside: @radius * 1.04 - offset.x.abs(),
    facing: vec2(0, 1),
  }

  var nearest_side: F32 = 999
  for k in 0..facets {
    chance = fract(@seed * F32(37 + k * k * 11))
    facing = direction((F32(k) + chance * 0.55 + @seed * 5) * (tau / facets))
    foot = @radius * (0.9 + chance * 0.08) - offset.dot(facing)
    top = foot - facing.y * @rise
    cut.inside_foot = min(cut.inside_foot, foot)
    cut.inside_top = min(cut.inside_top, top)
    cut.inside = min(cut.inside, max(foot, top))
    if facing.y > 0.01 and top / facing.y < nearest_side {
      (nearest_side, cut.facing) = (top / facing.y, facing)
    }
  }

  cut
}
