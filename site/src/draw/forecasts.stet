// What the grazer that's being followed has in mind, drawn on the ground.
import shading { Rgba, Vec2, rgba, vec2 }
import ../grazers/grazer { Grazer }
import ../grazers/memory { Sighting }
import ../grazers/mind
import ../land/refuges
import ../rules/ticks
import ../rules/watch { glance_ticks }
import ./marks { Mark, arc }

const ink = rgba(0.02, 0.01, 0.08, 1)
const ahead_seconds = 4

pub fn marks_for(grazer: Grazer) -> List<Mark> {
  at = grazer.gait.at
  var marks = List<Mark>()
  for seen in grazer.mind.memory.sightings {
    if seen.lasts() > 0 { marks += timer(seen) }
  }

  goal = grazer.mind.goal() else return marks
  for seconds in 0..=ahead_seconds { marks += outline(goal, seconds) }
  if grazer.mind.plan is :dashing(_, _) {
    marks.push(Mark {
      from: at,
      to: mind.meeting_place(goal, at, grazer.belly),
      width: 0.4,
      color: rgba(1, 1, 1, 0.9),
    })
  }

  marks
}

// An arrowhead, with a dark edge so that it shows on any ground.
pub fn pointer_over(at: Vec2) -> List<Mark> {
  tip = at - vec2(0, 2.9)
  var marks = List<Mark>()
  for (width, color) in [(F32(0.95), ink), (F32(0.55), rgba(1, 1, 1, 1))] {
    for arm in [vec2(-0.7, -0.8), vec2(0.7, -0.8)] {
      marks.push(Mark { from: tip, to: tip + arm, width, color })
    }
  }

  marks
}

// Each refuge that it knows of has a ring, which runs down and turns orange as its end draws near.
fn timer(seen: Sighting) -> List<Mark> {
  share = F32(seen.lasts()) / ticks.horizon
  color = rgba(1, 0.3, 0.05, 1).mix(rgba(0.2, 1, 0.75, 1), shading.smoothstep(0.1, 0.5, share))
  center = seen.center_in(0)
  arc(center, 1, 1, 0.7, ink) + arc(center, 1, share, 0.45, color)
}

// Where it expects the edges to be in so many seconds. Later outlines are fainter.
fn outline(seen: Sighting, seconds: Int) -> List<Mark> {
  corners = refuges.corners_within(seen.watch.expected(seconds * ticks.per_second / glance_ticks))
  color: Rgba = rgba(1, 0.95, 0.6, 0.9 / (1 + F32(seconds) * 0.7))
  List.filled_by(corners.size, k => Mark {
    from: corners[k],
    to: corners[(k + 1) % corners.size],
    width: if seconds == 0 { 0.42 } else { 0.2 },
    color,
  })
}
