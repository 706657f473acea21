// The grazers as they're drawn: balls of fluff with ears and eyes, and the mounds that they burrow
// under. Shapes are measured in a grazer's radius, and colors are premultiplied.
import shading { Quad, Rgb, Rgba, Vec2, Vec3, exp, fract, noise, rgb, saturate, smoothstep, vec2 }
import ../grazers/gait { radius, sprint }
import ../grazers/grazer { Grazer }
import ../rules/belly
import ../rules/body { heat_limit }
import ../rules/headcount { herd_count }
import ../viewer/turn { Turn }
import ../world { World }
import ./light { Light }
import ./shadows
import ./stones

pub const coats: [Rgb; herd_count] = [
  rgb(1, 0.95, 0.86),
  rgb(0.45, 1, 0.78),
  rgb(1, 0.82, 0.3),
  rgb(0.55, 0.8, 1),
  rgb(0.92, 0.62, 1),
]

const scorched = rgb(1.15, 0.2, 0.04)
const ink = rgb(0.02, 0.01, 0.05)
const earth = rgb(0.34, 0.2, 0.15)

// An outline is blurred over a pixel, which on a phone is about this many paces.
const soft_edge: F32 = 0.3

// `stride` is an angle that turns as it walks. The fields after it run from 0.0 to 1.0, and
// `hidden` says how far behind a tower it is. `halo` marks the one that's being followed, and the
// crowd around that one is `dimmed`.
pub data Creature {
  at: Vec2,
  facing: Vec2,
  coat: Rgb,
  stride: F32,
  seed: F32,
  hurry: F32,
  heat: F32,
  sunk: F32,
  dozing: F32,
  hidden: F32,
  thin: F32,
  halo: F32,
  dimmed: F32,
}

// In the order to draw them.
pub fn all(world: World, turn: Turn, followed: Grazer?) -> List<Creature> {
  world.herds.grazers
    .map(grazer => Creature.of(grazer, world, turn, followed))
    .sorted_by(creature => creature.layer())
}

// The burrows come first, and then the others from far to near, but the followed one is in front.
fn Creature.layer(self) -> F32 { @at.y - @sunk * 1000 + @halo * 500 }

// The grazer that's drawn at a place on the plain. Where they overlap, it's the one that gives that
// place the most of its color.
pub fn drawn_at(world: World, turn: Turn, followed: Grazer?, at: Vec2) -> Grazer? {
  light = Light.of(world.sky, soft_edge, turn)
  drawn = world.herds.grazers.map(grazer => (grazer.id, Creature.of(grazer, world, turn, followed)))
  var plainest: Int? = none, share: F32 = 0
  for (id, creature) in drawn.sorted_by(((_, creature)) => creature.layer()) {
    cover = creature.color_at(turn.place(at), shading.transparent, light).a
    share *= 1 - cover
    if cover > share { (plainest, share) = (id, cover) }
  }

  world.herds.grazers[try plainest]
}

fn Creature.of(grazer: Grazer, world: World, turn: Turn, followed: Grazer?) -> Creature {
  (at, is_followed) = (turn.place(grazer.gait.at), followed?.id == grazer.id)
  depths = world.plain.towers.map(tower => stones.depth_in_picture(turn.tower(tower), at))
  Creature {
    at,
    facing: turn.place(grazer.gait.facing),
    coat: coats[grazer.herd],
    stride: grazer.gait.walked * 2.4,
    seed: shading.random(grazer.id),
    hurry: saturate(grazer.gait.velocity.length() / sprint),
    heat: F32(grazer.body.heat) / heat_limit,
    sunk: smoothstep(0, 1, grazer.sunk),
    dozing: if grazer.mind.plan is :settled(_)
        and grazer.body.can_rest()
        and not grazer.is_grazing() {
      1
    } else {
      0
    },
    hidden: if is_followed { 0 } else { smoothstep(-0.4, 0.5, depths.max() else -1) },
    thin: if belly.is_weak(grazer.belly) { 1 } else { 0 },
    halo: if is_followed { 1 } else { 0 },
    dimmed: if followed is some(other) and not is_followed {
      smoothstep(16, 10, (other.gait.at - grazer.gait.at).length())
    } else {
      0
    },
  }
}

pub fn Creature.quad(self) -> Quad { Quad.square(@at - vec2(0, 0.5), radius * 2.5) }

// `shadow` is the pixel of the shadow map that it's standing on.
pub fn Creature.color_at(self, at: Vec2, shadow: Rgba, light: Light) -> Rgba {
  offset = (at - @at) / radius
  suns = shadows.suns_at(shadows.tower_depths(shadow), 0.6)

  // As it digs in, the mound rises, and the lip of the hole cuts off the rest of it.
  above_lip =
    light.coverage((0.32 + (1 - @sunk) * 2 - offset.y - offset.x * offset.x * 0.5) * radius)
  animal = @animal(offset, suns, light) * above_lip
  over(animal, @mound(offset, suns, light) * @sunk + @footing(offset, light) * (1 - @sunk))
    * (1 - @hidden * 0.68)
}

fn over(top: Rgba, bottom: Rgba) -> Rgba { top + bottom * (1 - top.a) }

// Under it are a spot of dark, and by night the glow of its coat.
fn Creature.footing(self, offset: Vec2, light: Light) -> Rgba {
  glow = @coat * (light.night() * 0.22 * smoothstep(1.9, 0.3, (offset + vec2(0, 0.3)).length()))
  glow.with_alpha(smoothstep(1.25, 0.6, offset.length()) * 0.4)
}

fn Creature.mound(self, offset: Vec2, suns: Vec2, light: Light) -> Rgba {
  clods = noise(offset * 3.5 + @seed * 40)
  distance = (offset * vec2(1, 1.2)).length() + (clods - 0.5) * 0.3
  soil = earth * (0.75 + clods * 0.6 - offset.y * 0.25) * (light.color(suns) + 0.06)
  soil.mix(ink, smoothstep(0.85, 0.7, distance)).opaque()
    * light.coverage((1.4 - distance) * radius)
}

fn Creature.animal(self, offset: Vec2, suns: Vec2, light: Light) -> Rgba {
  // It bounds when it runs, and breathes faster when it's hot.
  hop = (@stride * 0.5).sin().abs() * (0.08 + @hurry * 0.55)
  breath = (light.time * 2.5 + @seed * 30).sin() * 0.025 + (light.time * 16).sin() * @heat * 0.04
  squash = 1 + breath + (hop - 0.3) * @hurry * 0.4
  center = vec2(@facing.x * @hurry * 0.15, -0.38 - hop + @sunk * 0.5)
  place = (offset - center) * vec2(squash, 1 / squash) * (1 + @sunk * 0.35)

  // A weak one is narrow, and most of all at the belly.
  tufts = noise(place.normalize_or_zero() * 5 + @seed * 70)
  inside =
    0.95 + tufts * 0.13 - (place * vec2(1 + @thin * (0.55 + saturate(place.y) * 0.5), 1)).length()
  fur = @fur(place, tufts, suns, light)
  ball = over(@face(place, light), fur.opaque()) * light.coverage(inside * radius)
  ears = fur.mix(rgb(0.9, 0.3, 0.45), smoothstep(0.08, 0.16, @in_ears(place, light)) * 0.55)
      .opaque()
    * light.coverage(@in_ears(place, light) * radius)
  in_figure = max(inside, @in_ears(place, light))
  outline = light.coverage((in_figure + 0.09) * radius) * (0.6 + @halo * 0.4)
  halo = ink.mix(shading.white, light.coverage((in_figure + 0.26) * radius)).opaque()
    * (light.coverage((in_figure + 0.33) * radius) * @halo)
  feet = light.coverage(@in_feet(offset + vec2(0, hop * 0.85)) * radius) * (1 - @sunk)
  over(over(ball, ears), over(ink.opaque() * max(outline, feet), halo))
}

fn Creature.fur(self, place: Vec2, tufts: F32, suns: Vec2, light: Light) -> Rgb {
  normal = Vec3.of(place, saturate(1 - place.length_squared()).sqrt())
  flush = smoothstep(0.15, 1, @heat + place.y * 0.12) * (1 - @sunk * 0.75)
  coat = @coat.mix(scorched, flush) * ((0.93 + tufts * 0.1) * (1 - @dimmed * 0.62))

  // Their fluff gathers the light of the sky, so they stand out even in the deepest shade.
  skylight = rgb(0.92, 0.9, 0.98) * (0.62 + normal.z * 0.3 - place.y * 0.28)
  coat * (skylight + light.color(suns * light.suns_facing(normal)) * 0.35)
}

// The face slides around the ball as it turns. Its eyes shut when it blinks or dozes.
fn Creature.face(self, place: Vec2, light: Light) -> Rgba {
  turned = @facing.mix(vec2(0, 0.2), @sunk)
  from_nose = place - vec2(turned.x * (0.48 - @thin * 0.28), turned.y * 0.36 - 0.04)
  is_shut = max(@dozing, shading.step(0.96, fract(light.time * 0.23 + @seed)))
  eye = vec2(from_nose.x.abs() - 0.33 + @thin * 0.05 + turned.x.abs() * 0.08, from_nose.y)
  pupil = light.coverage((0.16 - (eye * vec2(1, 0.85 + is_shut * 2.6)).length()) * radius)
  glint = smoothstep(0.065, 0.03, (eye + vec2(0, 0.07)).length()) * (1 - is_shut)
  nose = smoothstep(0.1, 0.06, ((from_nose - vec2(0, 0.22)) * vec2(0.8, 1.3)).length())
  over(ink.mix(shading.white, glint).opaque() * pupil, rgb(0.6, 0.12, 0.22).opaque() * nose)
}

// Its ears droop in the heat, and trail behind when it runs.
fn Creature.in_ears(self, place: Vec2, light: Light) -> F32 {
  twitch = (light.time * 1.7 + @seed * 50).sin().powi(9) * 0.15
  along = shading.direction(-1.1 + @heat * 0.55 * (1 - @sunk) + twitch)
  trailing = place + vec2(@facing.x * (0.1 + @hurry * 0.3) * -place.y, 0)
  offset = vec2(trailing.x.abs() + @thin * 0.12, trailing.y) - along * 1.05
  0.25 - vec2(offset.dot(along) * 0.6, offset.cross(along)).length()
}

fn Creature.in_feet(self, offset: Vec2) -> F32 {
  step = @facing * (@stride.sin() * 0.25 * shading.sign(offset.x))
  foot = offset - step - vec2(shading.sign(offset.x) * 0.42, 0.58)
  0.2 - foot.length()
}
