// Dust and steam. They have no state, since the time and what each thing is doing say where they
// are.
import shading { Quad, Rgb, Rgba, Vec2, direction, fract, random, rgb, saturate, smoothstep, vec2 }
import ../grazers/gait { Gait, sprint }
import ../grazers/grazer { Grazer }
import ../land/towers { Tower }
import ../rules/body { heat_limit }
import ../viewer/turn { Turn }
import ../world { World }
import ./light { Light }

const dust = rgb(0.95, 0.8, 0.66)
const steam = rgb(1, 1, 1)
const soil = rgb(0.22, 0.11, 0.07)

pub data Puff { at: Vec2, radius: F32, color: Rgba }

pub fn all(world: World, turn: Turn, light: Light) -> List<Puff> {
  var puffs = world.plain.towers.flat_map(tower => around_foot(turn.tower(tower), light.time))
  for grazer in world.herds.grazers {
    moving = turn.gait(grazer.gait)
    puffs += kicked_up(grazer, moving, light.time)
      + steaming(grazer, moving, light.time)
      + dug_out(grazer, moving)
  }

  puffs
}

pub fn Puff.quad(self) -> Quad { Quad.square(@at, @radius) }

pub fn Puff.color_at(self, at: Vec2, light: Light) -> Rgba {
  softness = smoothstep(@radius, @radius * 0.55, (at - @at).length())
  (@color.rgb() * (0.15 + 0.85 * light.daylight)).with_alpha(@color.a * softness)
}

// A tower stirs up a ring of dust while it's rising or sinking.
fn around_foot(tower: Tower, time: F32) -> List<Puff> {
  strength = saturate((tower.goal - tower.height).abs() * 0.5)
  if strength < 0.02 { return [] }
  List.filled_by(26, k => {
    age = fract(time * 1.1 + random(k))
    at = tower.at + direction(F32(k) * 2.4) * (tower.radius() + age * 3.5)
    Puff { at, radius: 0.9 + age * 1.3, color: dust.with_alpha(strength * (1 - age) * 0.8) }
  })
}

fn kicked_up(grazer: Grazer, moving: Gait, time: F32) -> List<Puff> {
  strength = smoothstep(0.55, 0.9, moving.velocity.length() / sprint)
  if strength == 0 { return [] }
  List.filled_by(6, k => {
    age = fract(time * 2.4 + F32(k) / 6)
    scatter = direction(F32(k) * 2.4 + F32(grazer.id)) * (age * 0.6)
    at = moving.at + vec2(0, 0.4) - moving.velocity * (age / 2.4) + scatter
    Puff { at, radius: 0.45 + age * 0.55, color: dust.with_alpha(strength * (1 - age) * 0.85) }
  })
}

fn steaming(grazer: Grazer, moving: Gait, time: F32) -> List<Puff> {
  strength = smoothstep(0.4, 0.8, F32(grazer.body.heat) / heat_limit) * (1 - grazer.sunk * 0.6)
  if strength == 0 { return [] }
  List.filled_by(4, k => {
    age = fract(time * 0.7 + F32(k) / 4 + random(grazer.id))
    at = moving.at + vec2((age * 6 + F32(k) * 2).sin() * 0.45, -1.5 - age * 2.6)
    Puff { at, radius: 0.3 + age * 0.4, color: steam.with_alpha(strength * (1 - age) * 0.9) }
  })
}

// Clods fly out as a grazer digs itself in, and again as it comes up.
fn dug_out(grazer: Grazer, moving: Gait) -> List<Puff> {
  if not (0 < grazer.sunk < 1) { return [] }
  progress = if grazer.body.is_burrowed { grazer.sunk } else { 1 - grazer.sunk }
  List.filled_by(14, k => {
    age = fract(progress * 2 + random(k))
    thrown = direction(F32(k) * 2.4) * (1 + age * 2.2) - vec2(0, age * (1 - age) * 7)
    Puff {
      at: moving.at + thrown,
      radius: 0.3,
      color: soil.with_alpha(saturate((1 - progress) * 5)),
    }
  })
}
