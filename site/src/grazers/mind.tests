import shading { vec2 }
import ../land/refuges { Refuge }
import ../land/shade { Shade }
import ../land/towers { Plain }
import ./memory { disc }

pub fn unlearn(edit mind: Mind) { mind.lead = lead.naive }

const me = Thinker { id: 0, herd: 0, at: Vec2.zero(), body: Body() }

fn look_and_think(edit mind: Mind, refuges: List<Refuge>) {
  scene = Scene {
    is_night: false,
    plain: Plain(vec2(60, 60)),
    shade: Shade {},
    refuges,
    neighbors: [],
  }

  mind.observe(me.at, scene)
  mind.think(me, scene)
}

// Shrinks the grazer's refuge by a tenth of a pace at each glance, beside another that stays as it
// is. Returns the radius at which it leaves.
fn leaves_at(edit mind: Mind, other_at: Vec2) -> F32? {
  for tenths in reverse 0..=50 {
    radius = F32(tenths) / 10
    look_and_think(edit mind, [disc(0, me.at, radius), disc(1, other_at, 5)])
    if mind.plan is :dashing(_, _) { return radius }
  }

  none
}

test "a naive grazer leaves at the last moment, and one that has overheated leaves sooner" {
  var naive = Mind(), burned = Mind()
  burned.go_under()
  expect leaves_at(edit naive, vec2(15, 0)) == 1.0
  expect leaves_at(edit burned, vec2(15, 0)) == 1.6
}

test "it doesn't set out for a refuge that's too far to reach through both suns" {
  var mind = Mind()
  expect leaves_at(edit mind, vec2(30, 0)) is none
}

test "it runs for the refuge that it judged best, and not for one that's about to close" {
  var mind = Mind()
  for radius in [F32(4), F32(3)] {
    look_and_think(edit mind, [disc(1, vec2(9, 0), radius), disc(2, vec2(-18, 0), 4)])
  }

  expect mind.plan is :dashing(_, _) and mind.refuge()?.red == 2
}

test "being caught out when its refuge vanishes makes it more careful" {
  var mind = Mind()
  look_and_think(edit mind, [disc(0, me.at, 5)])
  look_and_think(edit mind, [])
  expect mind.plan is :stranded and mind.lead == 55
}
