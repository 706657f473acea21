// A bloom shows just when it has petals, which is just when it can be picked and moved.
import shading { transparent, vec2 }
import test_tabs
import ../helpers/pixels { along_petal, color_of, is_petal, light_due, shows_petal }
import ../helpers/places { clearing, far_bloom }
import ../helpers/tabs {
  click_at, draw_once, open_paused, open_world, skip, skip_time, world_on_page,
}
import ../helpers/taps { tap_at }
import ../helpers/time { run_for }
import ../land/sky { Sky, daylight_ticks }
import ../land/towers { settle }
import ../rules/belly { one_percent }
import ../viewer/turn { unturned }
import ../viewer/viewer { Viewer, viewer_of }
import ../world { eat_down_to, put_grazer }
import ./creatures

// The middles of a bloom's flowers that are large enough to see with the whole plain in view, and
// have no stone or grazer painted over them.
fn plain_to_see(viewer: Viewer, bloom: Vec2) -> List<Vec2> {
  (world, turn) = (viewer.world, viewer.lens.turn())
  light = Light.of(world.sky, 0.2, turn)
  slabs = stones.slabs(world.plain.towers.map(tower => turn.tower(tower)))
  crowd = creatures.all(world, turn, none)
  all(world, turn)
    .filter(flower => {
      is_bare = slabs.all(slab => slab.color_at(flower.at, light).a < 0.5)
        and crowd.all(creature => creature.color_at(flower.at, transparent, light).a < 0.5)
      flower.radius >= 0.7 and (is_bare or flower.is_in_front)
    })
    .map(flower => turn.undone().place(flower.at))
    .filter(at => (at - bloom).length() < 6)
}

fn has_no_flower(viewer: Viewer, bloom: Vec2) -> Bool {
  turn = viewer.lens.turn()
  all(viewer.world, turn).all(flower => (flower.at - turn.place(bloom)).length() > 6)
}

test "one point of petals in any plot shows there, and can be picked and moved until it's eaten" {
  var world = World(false)
  world.sky = Sky(daylight_ticks / 2)
  (layout, last) = (copy world.pasture.layout, each(0..32))
  eat_down_to(edit world, far_bloom, k => if k == last { one_percent } else { 0 })
  var viewer = viewer_of(world)
  [flower] = plain_to_see(viewer, far_bloom) else panic("one plot has one flower to see")
  expect layout.plot_at(flower) == layout.plots_within(far_bloom, 6)[last]

  viewer.handle(:toggle_bloom_move)
  for place in [flower, clearing] { tap_at(edit viewer, place) }
  expect plain_to_see(viewer, clearing).size == 1 and has_no_flower(viewer, far_bloom)

  eat_down_to(edit world, far_bloom, _ => 0)
  viewer = viewer_of(world)
  viewer.handle(:toggle_bloom_move)
  tap_at(edit viewer, flower)
  expect has_no_flower(viewer, far_bloom) and viewer.refusal is not none
  expect viewer.bloom_move() == :choosing and viewer.world.can_move_bloom()
}

type Hour = dawn | midday | last_light

// Each plot in `left` keeps some crumbs, and may have a grazer or a burrow on it.
test "whatever is left of a bloom, and whatever stands on it, it shows just when it can be moved" (
  left: [(u8, u16, Bool?); 3],
  tower: (i8, i8, u8)?,
  hour: Hour,
  is_turned: Bool,
) {
  var world = World(false)
  world.sky = Sky([0, daylight_ticks / 2, daylight_ticks - 1][Int(hour)])
  plots = world.pasture.layout.plots_within(far_bloom, 6)
  eat_down_to(edit world, far_bloom, k => {
    left.sum(((plot, crumbs, _)) => if plot % 32 == k { Int(crumbs) * 16 } else { 0 })
  })

  for id, (plot, _, is_burrowed) in left {
    var grazer = copy world.herds.grazers[id]
    grazer.sunk = if (is_burrowed else continue) { 1 } else { 0 }
    grazer.gait.at = world.pasture.layout.middle_of(plots[plot % 32])
    put_grazer(edit world, grazer)
  }

  if tower is some((x, y, height)) {
    _ = world.plain.raise(far_bloom + vec2(F32(x), F32(y)) / 16, 11 + F32(height) / 15)
    settle(edit world.plain, seconds: 5)
  }

  var viewer = viewer_of(world)
  if is_turned { viewer.resize(0.6) }
  has_petals = left.any(((_, crumbs, _)) => crumbs > 0)
  expect plain_to_see(viewer, far_bloom).is_empty() == not has_petals
  expect has_no_flower(viewer, far_bloom) == not has_petals

  viewer.handle(:toggle_bloom_move)
  for place in [far_bloom, clearing] { tap_at(edit viewer, place) }
  expect viewer.world.can_move_bloom() == not has_petals
  expect plain_to_see(viewer, clearing).is_empty() == not has_petals
}

test "a bloom's flowers dwindle where it has been eaten, and only there" with test_tabs {
  set_time_limit(8m)
  var world = world_on_page()
  tab = open_world()
  opened = all(world, unturned)
  run_for(edit world, 60)
  left = all(world, unturned)
  in_view = opened.filter(flower => light_due(world, flower.at) is not none)
  eaten =
    in_view.first_where(flower => left.all(other => other.at != flower.at or other.radius < 0.4))
  spared = in_view.first_where(flower => left.has(flower))

  petals = [eaten, spared].map(found => {
    flower = found else panic("the herds pass over part of a bloom")
    along_petal(flower, 0, 0.6)
  })

  expect petals.map(place => is_petal(color_of(tab, place))) == [true, true]
  skip_time(tab, 60)
  expect petals.map(place => is_petal(color_of(tab, place))) == [false, true]
}

// Each petal of the flowers that a world has left in a bloom.
fn petals_drawn(world: World, bloom: Vec2) -> List<Vec2> {
  all(world, unturned)
    .filter(flower => (flower.at - bloom).length() < 6)
    .flat_map(flower => List.filled_by(5, petal => along_petal(flower, petal, 0.45)))
}

test "a bloom that's nearly eaten, or left only under a tower, shows before and after it's moved"
    with test_tabs {
  set_time_limit(16m)
  (foot, seconds) = each((vec2(-10, -22), 80), (vec2(-32, 2), 80))
  (tab, from, to) = (open_paused(), vec2(-34, -2), vec2(-56, 30))
  var world = world_on_page()
  click_at(tab, foot)
  _ = world.plain.raise(foot, 16)
  skip_time(tab, 15)
  settle(edit world.plain, seconds: 15)
  tab.press("p")
  skip(tab, edit world, seconds)
  tab.press("p")
  expect world.pasture.has_petals(from) and shows_petal(tab, petals_drawn(world, from))

  tab.set_gpu_drawing(false)
  tab.press("m")
  for place in [from, to] { click_at(tab, place) }
  draw_once(tab)
  expect world.move_bloom(from, to)
    and tab.is_disabled("Move a bloom")
    and shows_petal(tab, petals_drawn(world, to))
}
