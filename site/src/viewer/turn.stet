// How the plain is turned to fit the window. Only the picture turns, and towers and grazers are
// still drawn upright in it.
import math { pi }
import shading { Vec2, vec2 }
import ../grazers/gait { Gait }
import ../land/sky { Sun }
import ../land/towers { Tower }

// `along` is the direction of `angle`, kept exact.
pub data Turn { angle: F32, along: Vec2 }

pub const unturned = Turn { angle: 0, along: vec2(1, 0) }
pub const quarter = Turn { angle: pi / 2, along: vec2(0, 1) }

pub fn Turn.undone(self) -> Turn { Turn { angle: -@angle, along: vec2(@along.x, -@along.y) } }

// Each of these takes something on the plain, and returns it as it lies in the picture.
pub fn Turn.place(self, at: Vec2) -> Vec2 { at.rotate(@along) }

pub fn Turn.sun(self, sun: Sun) -> Sun { Sun { ..sun, bearing: sun.bearing + @angle } }

pub fn Turn.tower(self, tower: Tower) -> Tower { Tower { ..tower, at: @place(tower.at) } }

pub fn Turn.gait(self, moving: Gait) -> Gait {
  Gait {
    ..moving,
    at: @place(moving.at),
    velocity: @place(moving.velocity),
    facing: @place(moving.facing),
  }
}
