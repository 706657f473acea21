// The refuges, which are the patches where a red shadow crosses a blue one, as anyone who looked at
// the ground right now would see them.
import math { pi }
import shading { Vec2, direction, vec2 }
import ../rules/watch { Mark, Outline, Span, axis_count, farthest, marks_per_pace }
import ./pasture { Pasture }
import ./shade { Shade, Shadow }
import ./towers { Plain, Tower }

const least_area: F32 = 2

// A grazer needs this many paces beside a tower to stand there.
const least_ledge: F32 = 1

// The ids of the two towers whose shadows cross. All that a grazer does with it is to recognize a
// patch that it has seen before.
pub data RefugeId { red: Int, blue: Int }

// The food in one plot.
pub data Morsel { at: Vec2, crumbs: Int }

// `corners` are its own, clockwise. `outline` only bounds it, and loosely if it's long and slants.
pub data Refuge {
  id: RefugeId,
  center: Vec2,
  area: F32,
  corners: List<Vec2>,
  outline: Outline,
  food: List<Morsel> = [],
}

// The directions in which an Outline is measured.
pub fn axis(number: Int) -> Vec2 { direction(F32(number) * pi / axis_count) }

pub fn survey(shade: Shade, plain: Plain) -> List<Refuge> {
  var found = List<Refuge>()
  blue_shapes = shade.blue.map(corners_of)
  for red, red_shadow in shade.red {
    on_plain = overlap(corners_of(red_shadow), rectangle(plain.extent))
    for blue, blue_shape in blue_shapes {
      id = RefugeId { red: plain.towers[red].id, blue: plain.towers[blue].id }
      corners = overlap(on_plain, blue_shape)
      refuge = measure(id, corners) else continue
      if not plain.towers.any(tower => fills(tower, corners)) { found.push(refuge) }
    }
  }

  found
}

// The same refuges, each with the food that's in it and within reach.
pub fn survey_with_food(shade: Shade, plain: Plain, pasture: Pasture) -> List<Refuge> {
  survey(shade, plain)
    .map(refuge => Refuge { ..refuge, food: food_in(refuge.corners, plain, pasture) })
}

fn food_in(corners: [Vec2], plain: Plain, pasture: Pasture) -> List<Morsel> {
  var low = corners[0], high = corners[0]
  for corner in corners { (low, high) = (low.min(corner), high.max(corner)) }
  layout = pasture.layout
  layout.plots_between(low, high)
    .filter(
      plot => encloses(corners, layout.middle_of(plot))
        and not layout.is_under_stone(plot, plain.towers)
    )
    .map(plot => Morsel { at: layout.middle_of(plot), crumbs: pasture.plots[plot].food() })
}

// Cutting a shape can leave a side of almost no length, whose direction means nothing.
fn encloses(corners: [Vec2], at: Vec2) -> Bool {
  for k, corner in corners {
    if (corners[(k + 1) % corners.size] - corner).cross(at - corner) < -0.01 { return false }
  }

  true
}

// Whether a tower stands on so much of a shape that it leaves no room for a grazer.
fn fills(tower: Tower, corners: [Vec2]) -> Bool {
  corners.all(corner => (corner - tower.at).length() <= tower.radius() + least_ledge)
}

// The corners of a shadow, clockwise. It leaves out the ground that the tower stands on.
fn corners_of(shadow: Shadow) -> List<Vec2> {
  (forward, side) = (shadow.along * shadow.radius, shadow.along.perpendicular() * shadow.radius)
  start = shadow.from + shadow.along * min(shadow.radius, shadow.length * 0.5)
  tip = List.filled_by(7, k => shadow.tip() + forward.rotate(direction(F32(k - 3) * pi / 6)))
  tip + [start + side, start - side]
}

// The corners of the shape that lies between all of an outline's edges.
pub fn corners_within(outline: Outline) -> List<Vec2> {
  var corners = rectangle(vec2(200, 200))
  for k, span in outline {
    (low, high) =
      (axis(k) * F32(span.low) / marks_per_pace, axis(k) * F32(span.high) / marks_per_pace)
    corners = right_of(corners, low, low - axis(k).perpendicular())
    corners = right_of(corners, high, high + axis(k).perpendicular())
  }

  corners
}

fn rectangle(extent: Vec2) -> List<Vec2> {
  [vec2(-1, -1), vec2(1, -1), vec2(1, 1), vec2(-1, 1)].map(corner => corner * extent)
}

// The part that two convex shapes share.
fn overlap(shape: [Vec2], other: [Vec2]) -> List<Vec2> {
  // A new tower's shadow is only a point, which has no sides to cut along.
  if other.all(corner => corner == other[0]) { return [] }

  var shared: List<Vec2> = shape
  for k, corner in other {
    if shared.is_empty() { break }
    shared = right_of(shared, corner, other[(k + 1) % other.size])
  }

  shared
}

// The part of a shape that's on the right of someone who walks along this line.
fn right_of(shape: [Vec2], from: Vec2, to: Vec2) -> List<Vec2> {
  var kept = List<Vec2>()
  for k, corner in shape {
    next = shape[(k + 1) % shape.size]
    (here, there) = ((to - from).cross(corner - from), (to - from).cross(next - from))
    if here >= 0 { kept.push(corner) }
    if (here >= 0) != (there >= 0) { kept.push(corner.mix(next, here / (here - there))) }
  }

  kept
}

fn measure(id: RefugeId, corners: [Vec2]) -> Refuge? {
  var area: F32 = 0, moment = Vec2.zero()
  for k in 2..corners.size {
    triangle = (corners[k - 1] - corners[0]).cross(corners[k] - corners[0]) / 2
    area += triangle
    moment += (corners[0] + corners[k - 1] + corners[k]) * (triangle / 3)
  }

  if area < least_area { return none }
  var outline = [Span { low: 0, high: 0 }; axis_count]
  for k in 0..axis_count { outline[k] = span_of(corners, axis(k)) }
  Refuge { id, center: moment / area, area, corners, outline }
}

fn span_of(corners: [Vec2], along: Vec2) -> Span {
  var low = F32.infinity(), high = -F32.infinity()
  for corner in corners {
    (low, high) = (min(low, corner.dot(along)), max(high, corner.dot(along)))
  }

  Span { low: mark_at(low), high: mark_at(high) }
}

fn mark_at(paces: F32) -> Mark {
  (paces * marks_per_pace).round().to_int_clamped(-farthest, farthest)
}
