// Lines that are drawn over the ground and the towers, for the viewer's sake.
import math { tau }
import shading { Quad, Rgba, Vec2, direction, rgba, saturate }
import ../grazers/gait
import ../land/blooms
import ../land/towers
import ../rules/ticks
import ../viewer/viewer { Viewer, usual_height }
import ./forecasts
import ./light { Light }

// `width` is in paces, as the plain looks when all of it is in view.
pub data Mark { from: Vec2, to: Vec2, width: F32, color: Rgba }

pub fn Mark.quad(self, light: Light) -> Quad { Quad.stroke(@from, @to, @width / 2 + light.pixel) }

pub fn Mark.color_at(self, at: Vec2, light: Light) -> Rgba {
  @color.rgb().with_alpha(@color.a * light.coverage(@width / 2 - distance_to_line(at, @from, @to)))
}

pub fn distance_to_line(at: Vec2, from: Vec2, to: Vec2) -> F32 {
  (offset, span) = (at - from, to - from)
  (offset - span * saturate(offset.dot(span) / max(span.length_squared(), 0.0001))).length()
}

// A part of a circle, clockwise from the top.
pub fn arc(center: Vec2, radius: F32, share: F32, width: F32, color: Rgba) -> List<Mark> {
  pieces = (share * 32).ceil().to_int_clamped(0, 32)
  List.filled_by(pieces, k => {
    (start, turn) = (F32(k) / F32(pieces) * share - 0.25, share / F32(pieces))
    from = center + direction(start * tau) * radius
    Mark { from, to: center + direction((start + turn) * tau) * radius, width, color }
  })
}

pub fn all(viewer: Viewer) -> List<Mark> {
  var marks = bloom_marks(viewer) + pointer_marks(viewer) + refusal_marks(viewer)
  if viewer.followed() is some(grazer) { marks += forecasts.marks_for(grazer) }
  turn = viewer.lens.turn()
  for edit mark in marks {
    (mark.from, mark.to) = (turn.place(mark.from), turn.place(mark.to))
  }

  // The pointer stays upright, however the plain is turned.
  if viewer.followed() is some(grazer) {
    marks += forecasts.pointer_over(turn.place(grazer.gait.at))
  }

  for edit mark in marks { mark.width /= viewer.lens.zoom.sqrt() }
  marks
}

// The bloom that's being moved has a white ring, with dark edges that set it off from sunlit
// ground.
fn bloom_marks(viewer: Viewer) -> List<Mark> {
  :placing(bloom) = viewer.bloom_move() else return []
  radius = blooms.radius + 1
  arc(bloom, radius, 1, 1.2, rgba(0.02, 0.01, 0.08, 1))
    + arc(bloom, radius, 1, 0.7, rgba(1, 1, 1, 1))
}

// A dashed ring shows the ground that a tower or a bloom would take, or what a tap would pick.
fn pointer_marks(viewer: Viewer) -> List<Mark> {
  at = viewer.hovered() else return []
  (center, radius) = match viewer.target_at(at) {
    :grazer(_, middle) => (middle, gait.radius + 1)
    :tower(tower) => (tower.at, tower.radius() + 1)
    :ground => (at, towers.radius_for(usual_height))
    :bloom(bloom) => (bloom, blooms.radius + 1)
    :no_bloom => (at, blooms.radius / 3)
    :new_place_for(_) => (at, blooms.radius)
  }

  ring = arc(center, radius, 1, 0.22, rgba(1, 1, 1, 0.8))
  List.filled_by(ring.size / 2, k => ring[2 * k])
}

fn refusal_marks(viewer: Viewer) -> List<Mark> {
  (at, left) = viewer.refusal else return []
  color = rgba(0.45, 0, 0.02, saturate(ticks.seconds(left) * 3))
  slash = direction(tau / 8) * 3
  arc(at, 3, 1, 0.6, color) + [Mark { from: at - slash, to: at + slash, width: 0.6, color }]
}
