// How a grazer gets about. Speeds are in paces a second.
import shading { Vec2, saturate, vec2 }
import ../land/shade { Shadow }
import ../land/sky { Sun }
import ../land/towers { Plain, Tower }
import ../rules/ticks
import ./scene { Scene }

pub const radius: F32 = 1.1
const tallness: F32 = 1.3
pub const sprint: F32 = 13

const tick_seconds = ticks.seconds(1)

// `facing` has a length of 1, and `walked` is the number of paces that it has gone.
pub data Gait { at: Vec2, velocity: Vec2 = Vec2.zero(), facing: Vec2 = vec2(0, 1), walked: F32 = 0 }

pub fn Gait.shadow(self, sun: Sun) -> Shadow { Shadow.cast(sun, @at, radius * 0.85, tallness) }

// Moves for one tick, as near to the wanted velocity as the towers and the others allow.
pub fn Gait.step(edit self, id: Int, wanted: Vec2, scene: Scene) {
  var steered = wanted
  for tower in scene.plain.towers { steered = around(tower, @at, steered) }
  @velocity = @velocity.mix(steered, 0.13)

  // Grazers are soft, so they squash together a little.
  var push = Vec2.zero()
  for other in scene.neighbors {
    offset = @at - other.at
    if other.id != id and offset.length_squared() < 4 * radius * radius {
      away = offset.normalize() else shading.direction(F32(id))
      push += away * ((2 * radius - offset.length()) * 7)
    }
  }

  @at += (@velocity + push) * tick_seconds
  @keep_clear(scene.plain)
  @walked = (@walked + @velocity.length() * tick_seconds).floor_mod(1000)
  @facing = (@facing + @velocity * 0.04).normalize() else @facing
}

// Steps out of any stone that it's in, and back onto the plain.
pub fn Gait.keep_clear(edit self, plain: Plain) { @at = plain.clear_of_stone(@at, radius * 0.8) }

// Turns a velocity aside, if it leads into a tower that's close by.
fn around(tower: Tower, at: Vec2, velocity: Vec2) -> Vec2 {
  toward = tower.at - at
  (speed, clearance) = (velocity.length(), tower.radius() + radius)
  nearness = saturate(1 - (toward.length() - clearance) / (speed * 0.4 + 0.1))
  if nearness == 0
      or velocity.dot(toward) <= 0
      or velocity.cross(toward).abs() > clearance * speed {
    return velocity
  }

  side = toward.perpendicular().normalize_or_zero() * F32(1).copysign(toward.cross(velocity))
  velocity.mix(side * speed, nearness).normalize_or_zero() * speed
}

pub fn limited(velocity: Vec2, most: F32) -> Vec2 {
  velocity * (most / max(velocity.length(), most))
}
