import shading { vec2 }
import ../helpers/places { eleven_more_towers }
import ../helpers/taps { is_crossed_out, press_for, share, tap_at, uv_of }
import ../helpers/time { dusk, watch_for }
import ../land/sky { Sky }

pub fn viewer_of(world: World) -> Viewer { Viewer { world, lens: Lens(world.plain.extent) } }

// Changes the world as no input could.
pub fn tamper(edit viewer: Viewer, change: fn(edit World)) { change(edit viewer.world) }

pub fn set_clock(edit viewer: Viewer, tick: Size) { viewer.world.sky = Sky(tick) }

const bare_ground = vec2(-52, -26)

test "a tap raises a tower, and a tap on its top sinks it" {
  var viewer = Viewer(1.6)
  press_for(edit viewer, bare_ground, 5)
  expect viewer.tower_at(bare_ground)?.goal == usual_height

  press_for(edit viewer, bare_ground - vec2(0, 7), 5)
  expect viewer.world.plain.towers.size == Viewer(1.6).world.plain.towers.size
}

test "holding makes a tower taller, and letting go leaves it standing" {
  var viewer = Viewer(1.6)
  press_for(edit viewer, bare_ground, tap_ticks + 51)
  expect viewer.tower_at(bare_ground)?.goal.is_near(18, 0.01) == true

  press_for(edit viewer, bare_ground, tap_ticks + 51)
  expect viewer.tower_at(bare_ground)?.goal.is_near(25, 0.01) == true
}

// The height of the tower that a press of this many ticks adds to a new plain, in a pause.
fn height_raised(place: Vec2, held: Int) -> F32? {
  var viewer = Viewer(1.6)
  press_for(edit viewer, place, held, pace: :paused)
  viewer.world.plain.towers.get(9)?.goal
}

test "a hold starts from the smallest kind of tower, and stops at the tallest" {
  place = vec2(-14, -30)
  expect height_raised(place, 0) == 16
  expect height_raised(place, ticks.per_second / 2) is some(height) and 12 < height < 13
  expect height_raised(place, each(3, 5) * ticks.per_second) == 28
}

test "where the usual tower won't fit a tap raises the smallest kind, and then none" {
  expect height_raised(vec2(61, 34), 0) == 16 and height_raised(vec2(61.5, 34), 0) == 11

  var viewer = Viewer(1.6)
  tap_at(edit viewer, vec2(62.5, 34))
  expect is_crossed_out(viewer, vec2(62.5, 34)) and viewer.world.plain.towers.size == 9
}

test "a plain with twenty towers takes no more until one has finished sinking" {
  var viewer = Viewer(1.6)
  for (x, y) in eleven_more_towers { tap_at(edit viewer, vec2(x, y)) }
  watch_for(edit viewer, 5, pace: :paused)
  one_more = vec2(58, 8)
  tap_at(edit viewer, one_more)
  expect is_crossed_out(viewer, one_more)

  watch_for(edit viewer, 2, pace: :paused)
  for place in [vec2(-54, -26), one_more] { tap_at(edit viewer, place) }
  expect is_crossed_out(viewer, one_more)

  watch_for(edit viewer, 5, pace: :paused)
  tap_at(edit viewer, one_more)
  expect viewer.refusal is none and viewer.world.plain.towers.size == 20
  expect (viewer.world.plain.towers[19].at - one_more).length() < 0.01
}

test "a tap on a grazer follows it closely, until the viewer lets go" {
  var viewer = Viewer(1.6)
  press_for(edit viewer, viewer.world.herds.grazers[12].gait.at, 0)
  grazer = copy viewer.followed() else panic("it was tapped")
  expect grazer.id == 12 and viewer.lens.zoom > 2
  expect (uv_of(viewer, grazer.gait.at) - 0.5).max_abs_component() < 0.4

  viewer.handle(:let_go)
  watch_for(edit viewer, 3)
  expect viewer.followed() is none and viewer.lens.zoom < 1.01
}

test "following one grazer after another visits them all" {
  var viewer = Viewer(1.6), seen = Set<Int>()
  for _ in 0..population {
    viewer.handle(:follow_next)
    seen.add(viewer.followed()?.id else -1)
  }

  expect seen.size == population
}

test "a press that turns into a drag raises nothing" {
  var viewer = Viewer(1.6)
  viewer.handle(:press(uv_of(viewer, bare_ground)))
  viewer.handle(:cancel)
  watch_for(edit viewer, 1)
  viewer.handle(:release)
  expect viewer.world.plain.towers.size == Viewer(1.6).world.plain.towers.size
}

test "a tower that won't fit is refused, for a second" {
  var viewer = Viewer(1.6)
  viewer.handle(:press(vec2(0.01, 0.01)))
  viewer.handle(:release)
  expect viewer.refusal is not none
  for _ in 0..=60 { viewer.step() }
  expect viewer.refusal is none
}

// Something that a person might do. Each u8 is a share of the window, or of a full turn.
type Meddling = tap(u8, u8) | hold(u8, u8) | sun(Star, u8, u8) | zoom(u8, u8, u8) | follow | dusk

fn meddle(edit viewer: Viewer, meddling: Meddling) {
  match meddling {
    :tap(x, y) => press_for(edit viewer, viewer.lens.place_at(share(x, y)), 0)
    :hold(x, y) => press_for(edit viewer, viewer.lens.place_at(share(x, y)), 150)
    :sun(star, turn, lift) =>
      viewer.handle(:place_sun(star, Sun { bearing: F32(turn) / 40, height: F32(lift) / 100 - 1 }))
    :zoom(x, y, scale) => viewer.handle(:move_view(share(x, y), F32(scale) / 64, share(y, x)))
    :follow => viewer.handle(:follow_next)
    :dusk => set_clock(edit viewer, dusk(1) - 30)
  }
}

test "whatever the viewer does, the grazers above ground stay on the plain and out of the stone" (
  meddlings: [Meddling; 4],
) {
  set_time_limit(4m)
  var viewer = Viewer(1.6)
  for meddling in meddlings {
    meddle(edit viewer, meddling)
    for _ in 0..20 { viewer.step(:hurried) }
    plain = viewer.world.plain
    for grazer in viewer.world.herds.neighbors(viewer.world.sky) {
      expect grazer.at.x.abs() < plain.extent.x and grazer.at.y.abs() < plain.extent.y
      expect plain.towers.all(tower => (tower.at - grazer.at).length() > tower.radius())
    }
  }
}

test "on a turned plain a tap raises a tower where it lands, and a tap on its top sinks it" {
  var viewer = Viewer(1.6)
  viewer.resize(0.6)
  press_for(edit viewer, bare_ground, 5)
  expect (viewer.world.plain.towers[9].at - bare_ground).length() < 0.01

  // The top of the picture is now the plain's left.
  press_for(edit viewer, bare_ground - vec2(7, 0), 5)
  expect viewer.world.plain.towers.size == 9
}
