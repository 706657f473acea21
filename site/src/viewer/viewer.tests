import shading { vec2 }
import ../draw/creatures
import ../draw/light { Light }
import ../helpers/time { dawn, dusk, watch_for, watch_until }
import ../land/sky { Sky, day_ticks, daylight_ticks, night_ticks }
import ../world { put_grazer, strip_bare }

const bare_ground = vec2(-52, -26)

pub fn viewer_of(world: World) -> Viewer { Viewer { world, lens: Lens(world.plain.extent) } }

pub fn uv_of(viewer: Viewer, place: Vec2) -> Vec2 {
  (viewer.lens.turn().place(place) - viewer.lens.camera().top_left) / viewer.lens.camera().size
}

fn press_for(edit viewer: Viewer, place: Vec2, held: Int) {
  viewer.handle(:press(uv_of(viewer, place)))
  for _ in 0..held { viewer.step() }
  viewer.handle(:release)
  watch_for(edit viewer, 3)
}

test "a tap raises a tower, and a tap on its top sinks it" {
  var viewer = Viewer(1.6)
  press_for(edit viewer, bare_ground, 5)
  expect viewer.tower_at(bare_ground)?.goal == usual_height

  press_for(edit viewer, bare_ground - vec2(0, 7), 5)
  expect viewer.world.plain.towers.size == Viewer(1.6).world.plain.towers.size
}

test "holding makes a tower taller, and letting go leaves it standing" {
  var viewer = Viewer(1.6)
  press_for(edit viewer, bare_ground, tap_ticks + 51)
  expect viewer.tower_at(bare_ground)?.goal.is_near(18, 0.01) == true

  press_for(edit viewer, bare_ground, tap_ticks + 51)
  expect viewer.tower_at(bare_ground)?.goal.is_near(25, 0.01) == true
}

test "a tap on a grazer follows it closely, until the viewer lets go" {
  var viewer = Viewer(1.6)
  press_for(edit viewer, viewer.world.herds.grazers[12].gait.at, 0)
  grazer = copy viewer.followed() else panic("it was tapped")
  expect grazer.id == 12 and viewer.lens.zoom > 2
  expect (uv_of(viewer, grazer.gait.at) - 0.5).max_abs_component() < 0.4

  viewer.handle(:let_go)
  watch_for(edit viewer, 3)
  expect viewer.followed() is none and viewer.lens.zoom < 1.01
}

test "a tap on a running grazer follows it, though it has run on before the finger lifts" {
  var viewer = Viewer(1.6)
  while viewer.world.herds.grazers.all(grazer => grazer.gait.velocity.length() < 12) {
    viewer.step()
  }

  runner = copy viewer.world.herds.grazers.max_by(grazer => grazer.gait.velocity.length())
    else panic("there are grazers")
  press_for(edit viewer, runner.gait.at, tap_ticks - 1)
  expect viewer.followed()?.id == runner.id
  expect viewer.world.plain.towers.size == Viewer(1.6).world.plain.towers.size
}

// Who's followed, and where towers are to stand, after a tap that lasts for this many ticks.
fn after_tap(take viewer: Viewer, place: Vec2, held: Int, pace: Pace) -> (Int?, List<Vec2>) {
  viewer.handle(:press(uv_of(viewer, place)))
  for _ in 0..held { viewer.step(pace) }
  viewer.handle(:release)
  standing = viewer.world.plain.towers.filter(tower => tower.goal > 0)
  (viewer.followed()?.id, standing.map(tower => tower.at))
}

test "a tap acts on what was there when it began, whatever has moved by the time that it ends" (
  id: u8,
  x: i8,
  y: i8,
  held: u8,
  pace: Pace,
) {
  var viewer = Viewer(1.6)
  viewer.handle(:nudge_sun(:red, F32(id) / 100, 0))
  watch_for(edit viewer, 1)
  place = viewer.world.herds.grazers[id % population].gait.at + vec2(F32(x), F32(y)) / 16
  expect after_tap(viewer, place, held % tap_ticks, pace) == after_tap(viewer, place, 0, pace)
}

test "over a tower, a tap on a grazer follows it, one on bare stone sinks it, and a hold heightens it" {
  set_time_limit(2m)
  var viewer = Viewer(1.6)
  watch_until(edit viewer, dusk(1) - 17 * ticks.per_second)
  faint = copy viewer.world.herds.grazers.first_where(
    one => viewer.tower_at(one.gait.at) is not none
  ) else panic("the herds shelter behind the towers at this hour")
  tower = copy viewer.tower_at(faint.gait.at) else panic("it's over one")
  standing = viewer.world.plain.towers.map(one => one.at)
  expect after_tap(viewer, faint.gait.at, 0, :paused) == (some(faint.id), standing)
  expect after_tap(viewer, tower.at, 0, :paused) == (none, standing.filter(at => at != tower.at))

  press_for(edit viewer, faint.gait.at, tap_ticks + 11)
  expect viewer.tower_at(tower.at)?.goal.is_near(tower.goal + 1.4, 0.01) == true
  expect viewer.followed() is none
}

// A grazer within eight paces of a tower's foot, at any point in its stride.
data Pose { x: i8, y: i8, speed: i8, walked: u8, is_burrowed: Bool }

fn strike(edit viewer: Viewer, id: Int, pose: Pose, foot: Vec2) {
  var grazer = copy viewer.world.herds.grazers[id]
  grazer.gait.at = foot + vec2(F32(pose.x), F32(pose.y)) / 16
  (grazer.gait.velocity, grazer.gait.walked) = (vec2(F32(pose.speed) / 10, 0), F32(pose.walked))
  grazer.sunk = if pose.is_burrowed { 1 } else { 0 }
  put_grazer(edit viewer.world, grazer)
}

// Whether the shader paints any of a grazer within this many tenths of a pace of a place.
fn is_painted(viewer: Viewer, id: Int, place: Vec2, tenths: Int) -> Bool {
  turn = viewer.lens.turn()
  (at, light) =
    (turn.place(viewer.world.herds.grazers[id].gait.at), Light.of(viewer.world.sky, 0.01, turn))
  across = List.filled_by(2 * tenths + 1, k => F32(k - tenths) / 10)
  creatures.all(viewer.world, turn, viewer.followed()).any(creature => {
    creature.at == at and across.any(x => across.any(y => {
      creature.color_at(turn.place(place) + vec2(x, y), shading.transparent, light).a > 0
    }))
  })
}

test "wherever the picture has a grazer a tap follows one that's there, and only bare stone sinks" (
  poses: [Pose; 3],
  taps: [(i8, i8); 12],
  is_turned: Bool,
) {
  set_time_limit(4m)
  var viewer = Viewer(1.6)
  if is_turned { viewer.resize(0.6) }
  standing = viewer.world.plain.towers.map(tower => tower.at)
  for id, pose in poses { strike(edit viewer, id, pose, standing[0]) }

  for k, (x, y) in taps {
    place = viewer.world.herds.grazers[k % 3].gait.at + vec2(F32(x), F32(y)) / 40
    (followed, left) = after_tap(viewer, place, 0, :paused)
    if [0, 1, 2].any(id => is_painted(viewer, id, place, 0)) {
      expect followed is some(id) and is_painted(viewer, id, place, 5) and left == standing
    } else if viewer.tower_at(place) is some(tower) {
      expect match followed {
        some(id) => is_painted(viewer, id, place, 5) and left == standing
        none => left == standing.filter(at => at != tower.at)
      }
    }
  }
}

test "following one grazer after another visits them all" {
  var viewer = Viewer(1.6), seen = Set<Int>()
  for _ in 0..population {
    viewer.handle(:follow_next)
    seen.add(viewer.followed()?.id else -1)
  }

  expect seen.size == population
}

test "a press that turns into a drag raises nothing" {
  var viewer = Viewer(1.6)
  viewer.handle(:press(uv_of(viewer, bare_ground)))
  viewer.handle(:cancel)
  watch_for(edit viewer, 1)
  viewer.handle(:release)
  expect viewer.world.plain.towers.size == Viewer(1.6).world.plain.towers.size
}

test "a tower that won't fit is refused, for a second" {
  var viewer = Viewer(1.6)
  viewer.handle(:press(vec2(0.01, 0.01)))
  viewer.handle(:release)
  expect viewer.refusal is not none
  for _ in 0..=60 { viewer.step() }
  expect viewer.refusal is none
}

// Something that a person might do. Each u8 is a share of the window, or of a full turn.
type Meddling = tap(u8, u8) | hold(u8, u8) | sun(Star, u8, u8) | zoom(u8, u8, u8) | follow | dusk

fn meddle(edit viewer: Viewer, meddling: Meddling) {
  match meddling {
    :tap(x, y) => press_for(edit viewer, viewer.lens.place_at(share(x, y)), 0)
    :hold(x, y) => press_for(edit viewer, viewer.lens.place_at(share(x, y)), 150)
    :sun(star, turn, lift) =>
      viewer.handle(:place_sun(star, Sun { bearing: F32(turn) / 40, height: F32(lift) / 100 - 1 }))
    :zoom(x, y, scale) => viewer.handle(:move(share(x, y), F32(scale) / 64, share(y, x)))
    :follow => viewer.handle(:follow_next)
    :dusk => viewer.world.sky = Sky(daylight_ticks - 30)
  }
}

fn share(x: u8, y: u8) -> Vec2 { vec2(F32(x), F32(y)) / 255 }

test "whatever the viewer does, the grazers above ground stay on the plain and out of the stone" (
  meddlings: [Meddling; 4],
) {
  set_time_limit(4m)
  var viewer = Viewer(1.6)
  for meddling in meddlings {
    meddle(edit viewer, meddling)
    for _ in 0..20 { viewer.step(:hurried) }
    plain = viewer.world.plain
    for grazer in viewer.world.herds.neighbors(viewer.world.sky) {
      expect grazer.at.x.abs() < plain.extent.x and grazer.at.y.abs() < plain.extent.y
      expect plain.towers.all(tower => (tower.at - grazer.at).length() > tower.radius())
    }
  }
}

test "on a turned plain a tap raises a tower where it lands, and a tap on its top sinks it" {
  var viewer = Viewer(1.6)
  viewer.resize(0.6)
  press_for(edit viewer, bare_ground, 5)
  expect (viewer.world.plain.towers[9].at - bare_ground).length() < 0.01

  // The top of the picture is now the plain's left.
  press_for(edit viewer, bare_ground - vec2(7, 0), 5)
  expect viewer.world.plain.towers.size == 9
}

// The wide plain opens with these blooms. There's room for one in the clearing, and for a tower on
// the building plot.
pub const far_bloom = vec2(50, 0)
pub const other_blooms: List<Vec2> = [vec2(8, 2), vec2(-34, -2)]
pub const clearing = vec2(-10, -14)
pub const building_plot = vec2(-14, -34)

pub fn tap_at(edit viewer: Viewer, place: Vec2) {
  viewer.handle(:press(uv_of(viewer, place)))
  viewer.handle(:release)
}

fn with_far_bloom_chosen() -> Viewer {
  var viewer = Viewer(1.6)
  viewer.handle(:toggle_carry)
  tap_at(edit viewer, far_bloom)
  viewer
}

fn is_refused(edit viewer: Viewer, place: Vec2) -> Bool {
  before = copy viewer
  tap_at(edit viewer, place)
  viewer.refusal is some((at, _))
    and (at - place).length() < 0.01
    and (viewer.world, viewer.carry) == (before.world, before.carry)
}

test "two taps move a bloom, and then taps raise towers again, even after asking for another move" {
  var viewer = with_far_bloom_chosen()
  tap_at(edit viewer, clearing + each(vec2(0, 0), vec2(0.9, -0.9)))
  expect viewer.world.pasture.blooms == other_blooms + [clearing]
  expect viewer.world.plain == World(false).plain and not viewer.world.can_move_bloom()

  viewer.handle(:toggle_carry)
  tap_at(edit viewer, building_plot)
  expect viewer.carry == :off and viewer.world.plain.towers.size == 10
}

test "a tap that misses every bloom or finds no room is refused, and the viewer can tap again" {
  var viewer = Viewer(1.6)
  viewer.handle(:toggle_carry)
  for place in [building_plot, far_bloom + vec2(6.5, 0)] { expect is_refused(edit viewer, place) }

  tap_at(edit viewer, far_bloom + vec2(5.5, 0))
  for place in [vec2(22, 4), vec2(8, 8), vec2(-66, 20)] { expect is_refused(edit viewer, place) }
  expect viewer.carry == :placing(0) and viewer.world == World(false)

  tap_at(edit viewer, clearing)
  expect viewer.world.pasture.blooms == other_blooms + [clearing]
}

test "a bloom can be moved onto part or all of its own old place, and that uses the move" {
  var viewer = with_far_bloom_chosen()
  place = each(vec2(52, 2), far_bloom)
  tap_at(edit viewer, place)
  expect viewer.world.pasture.blooms == other_blooms + [place] and not viewer.world.can_move_bloom()
  expect viewer.world.pasture.petals_left() == World(false).pasture.petals_left()
}

test "a bloom can be chosen until it has been eaten up, and others keep clear of it even then" {
  var viewer = Viewer(1.6)
  viewer.handle(:toggle_carry)
  strip_bare(edit viewer.world, far_bloom, 5.5)
  expect viewer.bloom_at(far_bloom) == 0

  strip_bare(edit viewer.world, far_bloom, 6)
  expect is_refused(edit viewer, far_bloom)
  tap_at(edit viewer, other_blooms[0])
  expect viewer.carry == :placing(1) and is_refused(edit viewer, far_bloom + vec2(2, 0))
}

test "a bloom that's eaten up between the two taps doesn't use the move, and another can be chosen" {
  var viewer = with_far_bloom_chosen()
  viewer.handle(:press(uv_of(viewer, clearing)))
  strip_bare(edit viewer.world, far_bloom, 6)
  viewer.step()
  viewer.handle(:release)
  expect viewer.carry == :choosing and viewer.world.can_move_bloom()
  expect is_refused(edit viewer, clearing)

  for place in [other_blooms[0], clearing] { tap_at(edit viewer, place) }
  expect viewer.world.pasture.blooms == [far_bloom, other_blooms[1], clearing]
}

test "a move that's called off isn't used up, and the day goes as if nothing had been pressed" {
  set_time_limit(2m)
  var viewer = with_far_bloom_chosen(), untouched = Viewer(1.6)
  viewer.handle(each(Input.back_out, Input.toggle_carry))
  expect viewer.carry == :off and viewer.world.can_move_bloom()

  watch_until(edit viewer, dusk(1))
  watch_until(edit untouched, dusk(1))
  expect viewer.world.diary.entries.size == 1 and viewer.world == untouched.world
}

test "dusk calls a move off, and the next dawn brings one move and no more" {
  set_time_limit(2m)
  var viewer = with_far_bloom_chosen()
  watch_until(edit viewer, dusk(1) - 1)
  expect viewer.carry == :placing(0)
  viewer.step(each(Pace.usual, Pace.hurried))
  expect viewer.carry == :off

  viewer.handle(:toggle_carry)
  tap_at(edit viewer, building_plot)
  expect viewer.carry == :off and viewer.world.plain.towers.size == 10

  watch_until(edit viewer, dawn(2))
  opened = copy viewer.world.pasture.blooms
  for (from, to) in [(opened[0], clearing), (opened[1], opened[0])] {
    viewer.handle(:toggle_carry)
    tap_at(edit viewer, from)
    tap_at(edit viewer, to)
    expect viewer.world.pasture.blooms == [opened[1], opened[2], clearing]
  }
}

test "while a bloom is being moved, no tap or hold raises, sinks or follows anything" {
  var viewer = Viewer(1.6)
  viewer.handle(:toggle_carry)
  if each(false, true) { tap_at(edit viewer, far_bloom) }

  on_grazer = copy viewer.world.herds.grazers[0].gait.at
  place = each(building_plot, vec2(22, 4), on_grazer)
  press_for(edit viewer, place, each(0, 3 * tap_ticks))
  expect viewer.world.plain == World(false).plain and viewer.followed() is none
}

test "a slow tap moves a bloom as a quick one does, and a drag moves only the view" {
  var viewer = Viewer(1.6)
  viewer.handle(:toggle_carry)
  press_for(edit viewer, far_bloom, 3 * tap_ticks)
  for input in [
    Input.press(vec2(0.4, 0.3)), :cancel, :move(vec2(0.4, 0.3), 2, vec2(0.1, 0)), :release,
  ] {
    viewer.handle(input)
  }

  viewer.handle(:place_sun(:red, Sun { bearing: 1, height: 0.5 }))
  expect viewer.lens.zoom == 2 and viewer.world.sky.sun(:red).bearing.is_near(1, 0.001)
  expect viewer.carry == :placing(0)

  press_for(edit viewer, clearing, 3 * tap_ticks)
  expect viewer.world.pasture.blooms == other_blooms + [clearing]
}

type Interruption = begun | called_off | dusk

test "a press that's down when a move begins or is called off does nothing, however long it lasts" {
  interruption = Interruption.all[each(0..3)]
  var viewer = if interruption == :begun { Viewer(1.6) } else { with_far_bloom_chosen() }
  viewer.handle(:press(uv_of(viewer, building_plot)))
  match interruption {
    :begun => viewer.handle(:toggle_carry)
    :called_off => viewer.handle(:back_out)
    :dusk => viewer.world.sky = Sky(daylight_ticks - 1)
  }

  for _ in 0..each(1, 3 * tap_ticks) { viewer.step() }
  viewer.handle(:release)
  expect viewer.world.plain == World(false).plain and viewer.refusal is none
  expect not viewer.world.pasture.blooms.has(building_plot)
}

test "backing out calls off a move before it lets go of a grazer, and letting go leaves the move" {
  var viewer = with_far_bloom_chosen()
  for input in [Input.follow_next, :let_go, :follow_next] { viewer.handle(input) }
  expect viewer.carry == :placing(0)
  viewer.handle(:back_out)
  expect viewer.carry == :off and viewer.followed() is not none
  viewer.handle(:back_out)
  expect viewer.followed() is none
}

// `bloom` taps one of the blooms, and `late` skips to the next dusk or dawn.
type Gesture = toggle | back_out | bloom(u8) | tap(u8, u8) | turn_phone | late

test "whatever is tapped, one bloom at most moves between dawns, and all stay on the plain and apart" (
  rounds: [(u8, u8, u8, Gesture); 12],
) {
  set_time_limit(4m)
  var viewer = Viewer(1.6), moves = 0
  for (bloom, x, y, extra) in rounds {
    for gesture in [Gesture.toggle, :bloom(bloom), extra, :tap(x, y)] {
      before = copy viewer.world
      make(edit viewer, gesture)
      pasture = viewer.world.pasture
      if viewer.world.sky.day() != before.sky.day() { moves = 0 }
      if gesture is not :late {
        moves += pasture.blooms.count(at => not before.pasture.blooms.has(at))
        expect moves <= 1 and pasture.blooms.size == before.pasture.blooms.size
        expect pasture.petals_left() == before.pasture.petals_left()
      }

      for k, at in pasture.blooms {
        expect at.x.abs() <= 62 and at.y.abs() <= 36
        expect pasture.blooms[..k].all(other => (other - at).length() >= 12)
      }
    }
  }
}

fn make(edit viewer: Viewer, gesture: Gesture) {
  match gesture {
    :toggle => viewer.handle(:toggle_carry)
    :back_out => viewer.handle(:back_out)
    :bloom(k) => if copy viewer.world.pasture.blooms.get(k % 3) is some(at) {
      tap_at(edit viewer, at)
    }
    :tap(x, y) => tap_at(edit viewer, viewer.lens.place_at(share(x, y)))
    :turn_phone => viewer.resize(1 / viewer.lens.aspect)
    :late => {
      next_dawn = viewer.world.sky.day() * day_ticks
      viewer.world.sky =
        Sky(next_dawn - 1 - (if viewer.world.sky.is_night() { 0 } else { night_ticks }))
      viewer.step()
    }
  }
}
