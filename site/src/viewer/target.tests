// What a tap picks, where grazers and towers are drawn over each other or move under a finger.
import shading { Vec2, vec2 }
import ../draw/light { Light }
import ../helpers/taps { press_for, uv_of }
import ../helpers/time { dusk, watch_for, watch_until }
import ../rules/headcount { population }
import ../rules/ticks
import ../world { put_grazer }
import ./viewer { Pace, Viewer, tamper, tap_ticks }

test "a tap on a running grazer follows it, though it has run on before the finger lifts" {
  var viewer = Viewer(1.6)
  while viewer.world.herds.grazers.all(grazer => grazer.gait.velocity.length() < 12) {
    viewer.step()
  }

  runner = copy viewer.world.herds.grazers.max_by(grazer => grazer.gait.velocity.length())
    else panic("there are grazers")
  press_for(edit viewer, runner.gait.at, tap_ticks - 1)
  expect viewer.followed()?.id == runner.id
  expect viewer.world.plain.towers.size == Viewer(1.6).world.plain.towers.size
}

// Who's followed, and where towers are to stand, after a tap that lasts for this many ticks.
fn after_tap(take viewer: Viewer, place: Vec2, held: Int, pace: Pace) -> (Int?, List<Vec2>) {
  viewer.handle(:press(uv_of(viewer, place)))
  for _ in 0..held { viewer.step(pace) }
  viewer.handle(:release)
  standing = viewer.world.plain.towers.filter(tower => tower.goal > 0)
  (viewer.followed()?.id, standing.map(tower => tower.at))
}

test "a tap acts on what was there when it began, whatever has moved by the time that it ends" (
  id: u8,
  x: i8,
  y: i8,
  held: u8,
  pace: Pace,
) {
  var viewer = Viewer(1.6)
  viewer.handle(:nudge_sun(:red, F32(id) / 100, 0))
  watch_for(edit viewer, 1)
  place = viewer.world.herds.grazers[id % population].gait.at + vec2(F32(x), F32(y)) / 16
  expect after_tap(viewer, place, held % tap_ticks, pace) == after_tap(viewer, place, 0, pace)
}

test "over a tower, a tap on a grazer follows it, one on bare stone sinks it, and a hold heightens it" {
  set_time_limit(2m)
  var viewer = Viewer(1.6)
  watch_until(edit viewer, dusk(1) - 17 * ticks.per_second)
  faint = copy viewer.world.herds.grazers.first_where(
    one => viewer.tower_at(one.gait.at) is not none
  ) else panic("the herds shelter behind the towers at this hour")
  tower = copy viewer.tower_at(faint.gait.at) else panic("it's over one")
  standing = viewer.world.plain.towers.map(one => one.at)
  expect after_tap(viewer, faint.gait.at, 0, :paused) == (some(faint.id), standing)
  expect after_tap(viewer, tower.at, 0, :paused) == (none, standing.filter(at => at != tower.at))

  press_for(edit viewer, faint.gait.at, tap_ticks + 11)
  expect viewer.tower_at(tower.at)?.goal.is_near(tower.goal + 1.4, 0.01) == true
  expect viewer.followed() is none
}

// A grazer within eight paces of a tower's foot, at any point in its stride.
data Pose { x: i8, y: i8, speed: i8, walked: u8, is_burrowed: Bool }

fn strike(edit viewer: Viewer, id: Int, pose: Pose, foot: Vec2) {
  var grazer = copy viewer.world.herds.grazers[id]
  grazer.gait.at = foot + vec2(F32(pose.x), F32(pose.y)) / 16
  (grazer.gait.velocity, grazer.gait.walked) = (vec2(F32(pose.speed) / 10, 0), F32(pose.walked))
  grazer.sunk = if pose.is_burrowed { 1 } else { 0 }
  tamper(edit viewer, (edit world) => put_grazer(edit world, grazer))
}

// Whether the shader paints any of a grazer within this many tenths of a pace of a place.
fn is_painted(viewer: Viewer, id: Int, place: Vec2, tenths: Int) -> Bool {
  turn = viewer.lens.turn()
  (at, light) =
    (turn.place(viewer.world.herds.grazers[id].gait.at), Light.of(viewer.world.sky, 0.01, turn))
  across = List.filled_by(2 * tenths + 1, k => F32(k - tenths) / 10)
  creatures.all(viewer.world, turn, viewer.followed()).any(creature => {
    creature.at == at and across.any(x => across.any(y => {
      creature.color_at(turn.place(place) + vec2(x, y), shading.transparent, light).a > 0
    }))
  })
}

test "wherever the picture has a grazer a tap follows one that's there, and only bare stone sinks" (
  poses: [Pose; 3],
  taps: [(i8, i8); 12],
  is_turned: Bool,
) {
  set_time_limit(4m)
  var viewer = Viewer(1.6)
  if is_turned { viewer.resize(0.6) }
  standing = viewer.world.plain.towers.map(tower => tower.at)
  for id, pose in poses { strike(edit viewer, id, pose, standing[0]) }

  for k, (x, y) in taps {
    place = viewer.world.herds.grazers[k % 3].gait.at + vec2(F32(x), F32(y)) / 40
    (followed, left) = after_tap(viewer, place, 0, :paused)
    if [0, 1, 2].any(id => is_painted(viewer, id, place, 0)) {
      expect followed is some(id) and is_painted(viewer, id, place, 5) and left == standing
    } else if viewer.tower_at(place) is some(tower) {
      expect match followed {
        some(id) => is_painted(viewer, id, place, 5) and left == standing
        none => left == standing.filter(at => at != tower.at)
      }
    }
  }
}
