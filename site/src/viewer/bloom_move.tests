// Moving a bloom, from the viewer's side. page/bloom_move.tests does it on the page.
import shading { Vec2, vec2 }
import ../helpers/places { building_plot, clearing, far_bloom, other_blooms }
import ../helpers/taps { is_crossed_out, press_for, share, tap_at, uv_of }
import ../helpers/time { dawn, dusk, watch_until }
import ../land/sky { Sun }
import ../world { World, strip_bare }
import ./viewer { Input, Pace, Viewer, set_clock, tamper, tap_ticks }

fn with_far_bloom_chosen() -> Viewer {
  var viewer = Viewer(1.6)
  viewer.handle(:toggle_bloom_move)
  tap_at(edit viewer, far_bloom)
  viewer
}

fn is_refused(edit viewer: Viewer, place: Vec2) -> Bool {
  before = copy viewer
  tap_at(edit viewer, place)
  is_crossed_out(viewer, place)
    and (viewer.world, viewer.bloom_move()) == (before.world, before.bloom_move())
}

test "two taps move a bloom, and then taps raise towers again, even after asking for another move" {
  var viewer = with_far_bloom_chosen()
  tap_at(edit viewer, clearing + each(vec2(0, 0), vec2(0.9, -0.9)))
  expect viewer.world.pasture.blooms == other_blooms + [clearing]
  expect viewer.world.plain == World(false).plain and not viewer.world.can_move_bloom()

  viewer.handle(:toggle_bloom_move)
  tap_at(edit viewer, building_plot)
  expect viewer.bloom_move() == :off and viewer.world.plain.towers.size == 10
}

test "a tap that misses every bloom or finds no room is refused, and the viewer can tap again" {
  var viewer = Viewer(1.6)
  viewer.handle(:toggle_bloom_move)
  for place in [building_plot, far_bloom + vec2(6.5, 0)] { expect is_refused(edit viewer, place) }

  tap_at(edit viewer, far_bloom + vec2(5.5, 0))
  for place in [vec2(22, 4), vec2(8, 8), vec2(-66, 20)] { expect is_refused(edit viewer, place) }
  expect viewer.bloom_move() == :placing(far_bloom) and viewer.world == World(false)

  tap_at(edit viewer, clearing)
  expect viewer.world.pasture.blooms == other_blooms + [clearing]
}

test "a bloom can be moved onto part or all of its own old place, and that uses the move" {
  var viewer = with_far_bloom_chosen()
  place = each(vec2(52, 2), far_bloom)
  tap_at(edit viewer, place)
  expect viewer.world.pasture.blooms == other_blooms + [place] and not viewer.world.can_move_bloom()
  expect viewer.world.pasture.petals_left() == World(false).pasture.petals_left()
}

test "a bloom can be chosen until it has been eaten up, and others keep clear of it even then" {
  var viewer = Viewer(1.6)
  viewer.handle(:toggle_bloom_move)
  tamper(edit viewer, (edit world) => strip_bare(edit world, far_bloom, 5.5))
  expect viewer.target_at(far_bloom) == :bloom(far_bloom)

  tamper(edit viewer, (edit world) => strip_bare(edit world, far_bloom, 6))
  expect is_refused(edit viewer, far_bloom)
  tap_at(edit viewer, other_blooms[0])
  expect viewer.bloom_move() == :placing(other_blooms[0])
    and is_refused(edit viewer, far_bloom + vec2(2, 0))
}

test "a bloom that's eaten up between the two taps doesn't use the move, and another can be chosen" {
  var viewer = with_far_bloom_chosen()
  viewer.handle(:press(uv_of(viewer, clearing)))
  tamper(edit viewer, (edit world) => strip_bare(edit world, far_bloom, 6))
  viewer.step()
  viewer.handle(:release)
  expect viewer.bloom_move() == :choosing and viewer.world.can_move_bloom()
  expect is_refused(edit viewer, clearing)

  for place in [other_blooms[0], clearing] { tap_at(edit viewer, place) }
  expect viewer.world.pasture.blooms == [far_bloom, other_blooms[1], clearing]
}

test "a move that's called off isn't used up, and the day goes as if nothing had been pressed" {
  set_time_limit(2m)
  var viewer = with_far_bloom_chosen(), untouched = Viewer(1.6)
  viewer.handle(each(Input.back_out, Input.toggle_bloom_move))
  expect viewer.bloom_move() == :off and viewer.world.can_move_bloom()

  watch_until(edit viewer, dusk(1))
  watch_until(edit untouched, dusk(1))
  expect viewer.world.diary.entries.size == 1 and viewer.world == untouched.world
}

test "dusk calls a move off, and the next dawn brings one move and no more" {
  set_time_limit(2m)
  var viewer = with_far_bloom_chosen()
  watch_until(edit viewer, dusk(1) - 1)
  expect viewer.bloom_move() == :placing(far_bloom)
  viewer.step(each(Pace.usual, Pace.hurried))
  expect viewer.bloom_move() == :off

  viewer.handle(:toggle_bloom_move)
  tap_at(edit viewer, building_plot)
  expect viewer.bloom_move() == :off and viewer.world.plain.towers.size == 10

  watch_until(edit viewer, dawn(2))
  opened = copy viewer.world.pasture.blooms
  for (from, to) in [(opened[0], clearing), (opened[1], opened[0])] {
    viewer.handle(:toggle_bloom_move)
    tap_at(edit viewer, from)
    tap_at(edit viewer, to)
    expect viewer.world.pasture.blooms == [opened[1], opened[2], clearing]
  }
}

test "while a bloom is being moved, no tap or hold raises, sinks or follows anything" {
  var viewer = Viewer(1.6)
  viewer.handle(:toggle_bloom_move)
  if each(false, true) { tap_at(edit viewer, far_bloom) }

  on_grazer = copy viewer.world.herds.grazers[0].gait.at
  place = each(building_plot, vec2(22, 4), on_grazer)
  press_for(edit viewer, place, each(0, 3 * tap_ticks))
  expect viewer.world.plain == World(false).plain and viewer.followed() is none
}

test "a slow tap moves a bloom as a quick one does, and a drag moves only the view" {
  var viewer = Viewer(1.6)
  viewer.handle(:toggle_bloom_move)
  press_for(edit viewer, far_bloom, 3 * tap_ticks)
  for input in [
    Input.press(vec2(0.4, 0.3)),
    :cancel,
    :move_view(vec2(0.4, 0.3), 2, vec2(0.1, 0)),
    :release,
  ] {
    viewer.handle(input)
  }

  viewer.handle(:place_sun(:red, Sun { bearing: 1, height: 0.5 }))
  expect viewer.lens.zoom == 2 and viewer.world.sky.sun(:red).bearing.is_near(1, 0.001)
  expect viewer.bloom_move() == :placing(far_bloom)

  press_for(edit viewer, clearing, 3 * tap_ticks)
  expect viewer.world.pasture.blooms == other_blooms + [clearing]
}

type Interruption = begun | called_off | dusk

test "a press that's down when a move begins or is called off does nothing, however long it lasts" {
  interruption = Interruption.all[each(0..3)]
  var viewer = if interruption == :begun { Viewer(1.6) } else { with_far_bloom_chosen() }
  viewer.handle(:press(uv_of(viewer, building_plot)))
  match interruption {
    :begun => viewer.handle(:toggle_bloom_move)
    :called_off => viewer.handle(:back_out)
    :dusk => set_clock(edit viewer, dusk(1) - 1)
  }

  for _ in 0..each(1, 3 * tap_ticks) { viewer.step() }
  viewer.handle(:release)
  expect viewer.world.plain == World(false).plain and viewer.refusal is none
  expect not viewer.world.pasture.blooms.has(building_plot)
}

test "backing out calls off a move before it lets go of a grazer, and letting go leaves the move" {
  var viewer = with_far_bloom_chosen()
  for input in [Input.follow_next, :let_go, :follow_next] { viewer.handle(input) }
  expect viewer.bloom_move() == :placing(far_bloom)
  viewer.handle(:back_out)
  expect viewer.bloom_move() == :off and viewer.followed() is not none
  viewer.handle(:back_out)
  expect viewer.followed() is none
}

// `bloom` taps one of the blooms, and `late` skips to the next dusk or dawn.
type Gesture = toggle | back_out | bloom(u8) | tap(u8, u8) | turn_phone | late

fn make(edit viewer: Viewer, gesture: Gesture) {
  match gesture {
    :toggle => viewer.handle(:toggle_bloom_move)
    :back_out => viewer.handle(:back_out)
    :bloom(k) => if copy viewer.world.pasture.blooms.get(k % 3) is some(at) {
      tap_at(edit viewer, at)
    }
    :tap(x, y) => tap_at(edit viewer, viewer.lens.place_at(share(x, y)))
    :turn_phone => viewer.resize(1 / viewer.lens.aspect)
    :late => {
      (day, is_night) = (viewer.world.sky.day(), viewer.world.sky.is_night())
      set_clock(edit viewer, (if is_night { dawn(day + 1) } else { dusk(day) }) - 1)
      viewer.step()
    }
  }
}

test "whatever is tapped, one bloom at most moves between dawns, and all stay on the plain and apart" (
  rounds: [(u8, u8, u8, Gesture); 12],
) {
  set_time_limit(4m)
  var viewer = Viewer(1.6), moves = 0
  for (bloom, x, y, extra) in rounds {
    for gesture in [Gesture.toggle, :bloom(bloom), extra, :tap(x, y)] {
      before = copy viewer.world
      make(edit viewer, gesture)
      pasture = viewer.world.pasture
      if viewer.world.sky.day() != before.sky.day() { moves = 0 }
      if gesture is not :late {
        moves += pasture.blooms.count(at => not before.pasture.blooms.has(at))
        expect moves <= 1 and pasture.blooms.size == before.pasture.blooms.size
        expect pasture.petals_left() == before.pasture.petals_left()
      }

      for k, at in pasture.blooms {
        expect at.x.abs() <= 62 and at.y.abs() <= 36
        expect pasture.blooms[..k].all(other => (other - at).length() >= 12)
      }
    }
  }
}
