import math { tau }
import shading { Vec2, direction, vec2 }
import test_tabs { TestColor, css, open_tab, wait }
import ./draw/creatures
import ./draw/flowers
import ./grazers/grazer { Grazer }
import ./helpers/pixels {
  Framing, Look, all_over_the_plain, along_petal, brightest, canvas, color_of, dimmest, fitted_to,
  is_in_plain_view, is_like, is_mid_pixel, is_petal, is_stone, light_due, look_due, look_of,
  plots_around, usual_canvas,
}
import ./helpers/tabs {
  click_at, open_phone, open_world, point_at, sink_towers, skip, skip_time, world_on_page,
}
import ./helpers/taps { tap_at, uv_of }
import ./helpers/time { dawn, dusk, run_for, watch_for }
import ./land/pasture { full_lichen }
import ./land/refuges
import ./land/sky { Star }
import ./land/towers { settle }
import ./rules/belly
import ./rules/body { heat_limit }
import ./rules/ticks
import ./viewer/turn { unturned }
import ./viewer/viewer { Viewer, viewer_of }
import ./world { World }

with test_tabs

test "the ground is sunlit, red, blue or violet just where the rules put the shadows" {
  set_time_limit(4m)
  (tab, world) = (open_world(), world_on_page())
  places = all_over_the_plain()
  for look in [Look.sunlit, Look.red, Look.blue, Look.violet] {
    due = places.filter(place => look_due(world, place) == look)
    expect due.size >= 3
    for k in 0..3 { expect look_of(color_of(tab, due[k * due.size / 3])) == look }
  }
}

test "each herd is drawn where it stands, in its own color" {
  set_time_limit(4m)
  (tab, world) = (open_world(), world_on_page())
  for herd, coat in creatures.coats {
    grazer = world.herds.grazers.first_where(
      one => one.herd == herd and is_in_plain_view(world, one)
    ) else panic("every herd starts in view")
    color = color_of(tab, grazer.gait.at - vec2(0, 1.1))
    expect brightest(color) > 200
    expect is_like(color, coat)
  }
}

test "by day each line has its herd's color, in sun or shadow, and bare ground is darker than lichen" {
  set_time_limit(4m)
  var world = world_on_page()
  tab = open_world()
  skip(tab, edit world, 20)
  lines = world.lichen.bites.filter(bite => {
    is_mid_pixel(bite.to)
      and plots_around(world, bite.to).all(plot => plot.petals == 0)
      and world.lichen.bites.all(
        other => other.herd == bite.herd or (other.to - bite.to).length() > 1
      )
  })

  for herd, coat in creatures.coats {
    bite = lines.last_where(bite => Int(bite.herd) == herd and light_due(world, bite.to) == :sunlit)
      else panic("every herd has left a trail")
    expect brightest(color_of(tab, bite.to)) > 180 and is_like(color_of(tab, bite.to), coat)
  }

  // Every coat has more green than the ground has in either shadow.
  for look in [Look.red, Look.blue] {
    bite =
      lines.last_where(bite => light_due(world, bite.to) == look) else panic("trails cross both")
    expect color_of(tab, bite.to).g > 125
  }

  places = all_over_the_plain()
  bare = places.first_where(place => {
    light_due(world, place) == :sunlit
      and plots_around(world, place).all(plot => plot.food() < full_lichen / 10)
      and world.lichen.bites.all(bite => (bite.to - place).length() > 0.6)
  }) else panic("the herds have stripped some ground")

  expect color_of(tab, bare).g < 140 and color_of(tab, vec2(-55, -25)).g > 155
  expect color_of(tab, vec2(-55, -25)).b < 150
}

test "a bloom's flowers dwindle where it has been eaten, and only there" {
  set_time_limit(8m)
  var world = world_on_page()
  tab = open_world()
  opened = flowers.all(world, unturned)
  run_for(edit world, 60)
  left = flowers.all(world, unturned)
  in_view = opened.filter(flower => light_due(world, flower.at) is not none)
  eaten =
    in_view.first_where(flower => left.all(other => other.at != flower.at or other.radius < 0.4))
  spared = in_view.first_where(flower => left.has(flower))

  petals = [eaten, spared].map(found => {
    flower = found else panic("the herds pass over part of a bloom")
    along_petal(flower, 0, 0.6)
  })

  expect petals.map(place => is_petal(color_of(tab, place))) == [true, true]
  skip_time(tab, 60)
  expect petals.map(place => is_petal(color_of(tab, place))) == [false, true]
}

test "at night the ground is dark, and each herd's rosette glows in its color" {
  set_time_limit(16m)
  var world = world_on_page()
  tab = open_world()
  skip(tab, edit world, 134)
  expect tab.has_text(css(".time"), "Night 1") and tab.count(css(".hint")) == 0
  uncropped = List
      .filled_by(30, k => vec2(-66, F32(38 - k)))
      .first_where(place => world.lichen.bites.all(bite => (bite.to - place).length() > 3))
    else panic("the herds can't crop it all in a day")
  expect world.sky.is_night() and brightest(color_of(tab, uncropped)) < 90

  for herd, coat in creatures.coats {
    bite = world.lichen.bites.last_where(
      bite => Int(bite.herd) == herd and light_due(world, bite.to) is not none
    ) else panic("every herd has been eating")
    color = color_of(tab, bite.to)
    expect brightest(color) > 170 and is_like(color, coat)
  }
}

// Whether it has company within five paces, and all of that is from its own herd.
fn is_among_its_own(world: World, grazer: Grazer) -> Bool {
  company = world.herds.neighbors(world.sky)
    .filter(other => other.id != grazer.id and (other.at - grazer.gait.at).length() < 5)
  company.size >= 2 and company.all(other => other.herd == grazer.herd)
}

// Runs the world up to a tick, and returns how far round each grazer has turned since its line
// was last broken.
fn turns_until(edit world: World, tick: Int) -> List<F32> {
  var turns = List.filled(world.herds.grazers.size, F32(0))
  while world.sky.tick < tick {
    facings = world.herds.grazers.map(grazer => grazer.gait.facing)
    world.step()
    for k, grazer in world.herds.grazers {
      turns[k] = if grazer.is_grazing() {
        turns[k] + facings[k].cross(grazer.gait.facing)
      } else {
        0
      }
    }
  }

  turns
}

test "left alone until day 7, most grazers are in groups of one color, with their loops behind them" {
  set_time_limit(120m)
  var world = world_on_page()
  turns = turns_until(edit world, dusk(7) - 40 * ticks.per_second)
  looping = world.herds.grazers.filter(grazer => {
    is_among_its_own(world, grazer) and turns[grazer.id].abs() >= tau
  })

  expect looping.size > 45 / 2

  (tab, framing) = (open_world(), fitted_to(vec2(1096, 800)))
  tab.resize(1280, 800)
  tab.click("Hurry")
  skip_time(tab, 333)
  expect tab.texts(css(".time")) == ["Day 7 · night in 0:40"]
  for herd in Set.of(looping.map(grazer => grazer.herd)) {
    // This is the newest piece of its line that fills a pixel and is clear of all else.
    bite = world.lichen.bites.last_where(bite => {
      Int(bite.herd) == herd
        and is_mid_pixel(bite.to, framing)
        and light_due(world, bite.to) is not none
    }) else panic("it has been grazing")

    expect world.sky.tick - Int(bite.tick) < 20 * ticks.per_second
    color = color_of(tab, bite.to, framing)
    expect brightest(color) > 180 and is_like(color, creatures.coats[herd])
  }
}

test "a click raises a tower that casts both shadows, and another sinks it" {
  set_time_limit(4m)
  var world = world_on_page()
  tab = open_world()
  (foot, top) = (vec2(-52, 14), vec2(-52, 7.5))
  expect not is_stone(color_of(tab, top))

  click_at(tab, foot)
  _ = world.plain.raise(foot, 16)
  skip(tab, edit world, 3)
  expect is_stone(color_of(tab, top))
  for (star, look) in [(Star.red, Look.blue), (Star.blue, Look.red)] {
    expect look_of(color_of(tab, foot + world.sky.sun(star).away() * 11)) == look
  }

  click_at(tab, top)
  skip(tab, edit world, 3)
  expect not is_stone(color_of(tab, top))
}

test "a tower that won't fit is crossed out" {
  set_time_limit(4m)
  tab = open_world()
  click_at(tab, vec2(66, 0))
  wait(50ms)
  expect look_of(color_of(tab, vec2(66, 0))) == :red
}

test "the wheel zooms in" {
  set_time_limit(4m)
  tab = open_world()
  expect not is_stone(color_of(tab, vec2(-69, -14)))

  // Five times closer, that pixel shows the top of the tower that's left of the middle.
  for _ in 0..6 { tab.scroll_by(canvas, 0.0, -300.0) }
  wait(50ms)
  expect is_stone(color_of(tab, vec2(-69, -14)))
}

test "the world goes on when a GPU that was lost comes back" {
  set_time_limit(4m)
  var world = world_on_page()
  tab = open_world()
  click_at(tab, vec2(-52, 14))
  skip(tab, edit world, 2)
  tab.lose_gpu(missing_for: 1s)
  skip(tab, edit world, 3)
  expect is_stone(color_of(tab, vec2(-52, 9)))
}

test "the page tells the time, and counts the grazers above and below ground" {
  set_time_limit(16m)
  var world = world_on_page()
  tab = open_world()
  expect tab.texts(css(".status-panel p")) == [
    "Day 1 · night in 1:49",
    "45 above ground, 0 burrowed",
    "They leave a closing refuge about 0.3 s early.",
    "Drag the suns",
  ]

  sink_towers(tab, edit world)
  skip(tab, edit world, 15)
  expect tab.texts(css(".time, .census"))
    == ["Day 1 · night in 1:34", "0 above ground, 45 burrowed"]
  expect tab.count(css(".tally .below")) == 45
}

fn is_dusty(color: TestColor) -> Bool { color.g > 130 and color.r > 150 }

// A place in some grazer's shadow from one sun, which the other sun reaches and no grazer covers.
fn lone_shadow(world: World, star: Star) -> Vec2 {
  grazers = world.herds.neighbors(world.sky)
  other: Star = if star == :red { :blue } else { :red }
  place = grazers.map(grazer => grazer.shadow(star).tip()).first_where(tip => {
    grazers.all(grazer => {
      grazer.shadow(other).depth(tip) < -1 and (grazer.at - vec2(0, 1) - tip).length() > 2.5
    })
  })

  place else panic("some grazer is at the edge of its herd")
}

fn very_hot_in_view(world: World) -> Grazer? {
  world.herds.grazers.first_where(grazer => {
    not grazer.body.is_burrowed
      and grazer.body.heat >= heat_limit * 3 / 4
      and is_in_plain_view(world, grazer)
  })
}

test "sinking towers raise dust, and the herds then turn red and leave dark burrows" {
  set_time_limit(16m)
  var world = world_on_page()
  tab = open_world()
  tab.click("Pause")
  in_a_wedge = List.filled_by(5, k => vec2(-50, -4) + direction(0.9 + F32(k) * 0.15) * 5.2)
  expect not in_a_wedge.any(place => is_dusty(color_of(tab, place)))
  sink_towers(tab, edit world)
  wait(50ms)
  expect in_a_wedge.any(place => is_dusty(color_of(tab, place)))

  // The towers finish sinking in the pause, so every grazer starts to warm at once.
  skip_time(tab, 4)
  settle(edit world.plain, seconds: 4)
  tab.click("Pause")
  skip(tab, edit world, 2)
  expect look_of(color_of(tab, lone_shadow(world, :red))) == :blue
  expect look_of(color_of(tab, lone_shadow(world, :blue))) == :red

  // Those that can be seen may have been sheltering behind the others.
  while very_hot_in_view(world) is none and world.herds.census().above > 0 {
    skip(tab, edit world, 1)
  }

  hot = very_hot_in_view(world) else panic("they don't all burrow unseen")
  flushed = color_of(tab, hot.gait.at - vec2(0, 1))
  expect flushed.r > 230 and flushed.r > flushed.g + 40 and flushed.r > flushed.b + 40

  skip(tab, edit world, 10)
  expect brightest(color_of(tab, world.herds.grazers[hot.id].gait.at + vec2(0, 0.5))) < 90
}

test "time can be paused and hurried, by a button or by a key" {
  set_time_limit(4m)
  tab = open_world()
  tab.set_gpu_drawing(false)
  tab.click("Pause")
  wait(2s)
  expect tab.is_visible("Day 1 · night in 1:49")

  tab.press("h")
  wait(2s)
  expect tab.is_visible("Day 1 · night in 1:43")

  tab.click("Hurry")
  wait(2s)
  expect tab.is_visible("Day 1 · night in 1:41")
}

test "dragging a sun across the dial swings its shadows, and the arrow keys nudge it" {
  set_time_limit(4m)
  tab = open_world()
  tab.click("Pause")
  above_a_tower = vec2(-50, -22)
  expect look_of(color_of(tab, above_a_tower)) == :sunlit

  // The red sun goes from the west to the south, at 30 degrees up.
  tab.point_at(css(".dial svg"), -35.0, -15.0)
  tab.pointer_down()
  tab.point_at(css(".dial svg"), 0.0, 32.0)
  tab.pointer_up()
  wait(50ms)
  expect tab.attribute("The red sun", "aria-valuetext") == "bearing 180°, 30° high"
  expect look_of(color_of(tab, above_a_tower)) == :blue

  tab.press_in("The red sun", "right")
  tab.press_in("The red sun", "up")
  wait(50ms)
  expect tab.attribute("The red sun", "aria-valuetext") == "bearing 185°, 35° high"
}

// The view glides after a followed grazer, so here the test goes by its own viewer's lens.
fn framing_through(viewer: Viewer) -> Framing {
  Framing {
    middle: uv_of(viewer, Vec2.zero()) * usual_canvas,
    pixels_per_pace: usual_canvas.y / viewer.lens.camera().size.y,
  }
}

fn middle_of_longest(corners: [Vec2]) -> Vec2 {
  sides = List.filled_by(corners.size - 1, k => (corners[k], corners[k + 1]))
  (from, to) = sides.max_by(((from, to)) => (to - from).length()) else panic("it has sides")
  from.mix(to, 0.5)
}

test "a grazer that's followed is pointed out, with its thoughts and its forecast" {
  set_time_limit(4m)
  var viewer = viewer_of(world_on_page())
  tab = open_world()
  tab.click("Pause")
  click_at(tab, viewer.world.herds.grazers[9].gait.at)
  tap_at(edit viewer, copy viewer.world.herds.grazers[9].gait.at)
  skip_time(tab, 3)
  watch_for(edit viewer, 3, pace: :paused)
  expect tab.texts(css(".card-panel h2, .card-panel p")) == [
    "Bobbin of the Mint herd",
    "Grazing. This shade should last a good while.",
    "Leaves a closing refuge 0.3 s early.",
  ]

  grazer = viewer.followed() else panic("it was clicked")
  expect tab.texts(css(".belly span")) == ["{grazer.belly * 100 / belly.full}%"]
  goal = grazer.mind.goal() else panic("it's in a refuge")
  framing = framing_through(viewer)
  arrow = color_of(tab, grazer.gait.at - vec2(0, 3), framing)
  timer = color_of(tab, goal.center_in(0) + vec2(1, 0), framing)
  edge = color_of(tab, middle_of_longest(refuges.corners_within(goal.watch.latest)), framing)
  expect dimmest(arrow) > 240
  expect timer.g > 240 and timer.r < 150
  expect edge.r > 220 and edge.g > 210

  // It has a white halo, and the crowd around it is dimmed.
  halo = color_of(tab, grazer.gait.at + vec2(1.3, -0.5), framing)
  expect dimmest(halo) > 200
  expect color_of(tab, grazer.gait.at - vec2(0, 1.1), framing).g > 220
  for other in viewer.world.herds.grazers {
    if other.herd == grazer.herd
        and other.id != grazer.id
        and is_in_plain_view(viewer.world, other) {
      expect color_of(tab, other.gait.at - vec2(0, 0.4), framing).g < 190
    }
  }

  tab.press("escape")
  wait(250ms)
  expect tab.count(css(".card-panel")) == 0
}

test "the pointer's ring passes behind the faces in a crowd" {
  set_time_limit(4m)
  (tab, grazers) = (open_world(), world_on_page().herds.grazers)
  tab.click("Pause")
  neighbor = grazers[10..].min_by(other => (other.gait.at - grazers[9].gait.at).length())
    else panic("it has a herd")
  toward_face = (neighbor.gait.at - vec2(0, 0.4) - grazers[9].gait.at).normalize_or_zero()
  on_ring = List.filled_by(
    5,
    k => grazers[9].gait.at + toward_face.rotate(direction(F32(k - 2) * 0.1)) * 2.1,
  )
  before = on_ring.map(place => color_of(tab, place))
  point_at(tab, grazers[9].gait.at)
  wait(50ms)
  expect on_ring.map(place => color_of(tab, place)) == before
}

test "a hint says what to try, until the viewer has tried something" {
  set_time_limit(4m)
  tab = open_world()
  expect tab.has_text(css(".hint"), "Tap the ground") and tab.has_text(css(".hint"), "blooms")
  click_at(tab, vec2(-52, 14))
  expect tab.count(css(".hint")) == 0
}

test "the help opens and closes" {
  set_time_limit(4m)
  tab = open_world()
  tab.click("About")
  expect tab.has_text(css("dialog"), "Tap the ground to raise a tower")
  expect tab.has_text(css("dialog"), "Each dawn three orange blooms open")
  expect tab.has_text(css("dialog"), "Once a day, by daylight, you can move a bloom")
  expect tab.bounding_box(css("dialog h2")).y > 0.0
  tab.click("Back to the plain")
  expect tab.count(css("dialog")) == 0
}

test "without WebGPU, the page says what it needs" {
  expect open_tab("/").is_visible("This page needs WebGPU.")
}

test "on a phone the panels fit without overlapping, and a finger raises a tower" {
  set_time_limit(4m)
  tab = open_phone()
  panels = tab.bounding_boxes(css(".panel"))
  expect panels.size == 2
  for k, panel in panels {
    expect panel.x >= 0.0 and panel.x + panel.width <= 360.0
    expect not panels[..k].any(other => other.overlaps(panel))
  }

  // The plain is turned on its side, at about four pixels to a pace.
  expect not is_stone(tab.color_at(canvas, 260.0, 63.0))
  tab.finger_down(canvas, 260.0, 83.0)
  tab.finger_up()
  skip_time(tab, 3)
  expect is_stone(tab.color_at(canvas, 260.0, 63.0))
}

test "on a phone that's turned after loading, the plain fills the window and the dial turns with it" {
  set_time_limit(8m)
  (tab, world) = (open_phone(), world_on_page(is_tall: true))
  tab.click("Pause")
  tab.resize(904, 450)
  wait(50ms)

  // The tall plain now lies on its side, at five pixels to a pace.
  places = List.filled_by(80 * 130, k => vec2(F32(k % 80 - 40), F32(k / 80 - 65)))
  for look in [Look.sunlit, Look.red, Look.blue, Look.violet] {
    // A tower's picture now covers the ground to its left on the plain.
    due = places.filter(place => {
      look_due(world, place) == look
        and world.plain.towers.all(tower => (tower.at - vec2(3, 0) - place).length() > 9)
    })

    for place in [due[0], due[due.size - 1]] {
      expect look_of(color_of(tab, vec2(-place.y, place.x))) == look
    }
  }

  // The tower at (22, 48) and the herds stand upright, and the blooms have turned too.
  expect is_stone(color_of(tab, vec2(-48, 22 - 6.5)))
  in_front = world.herds.grazers.max_by(one => one.gait.at.x) else panic("there are grazers")
  (grazer, flower) = (in_front.gait.at, flowers.all(world, unturned)[0].at)
  fur = color_of(tab, vec2(-grazer.y, grazer.x - 1.1))
  expect brightest(fur) > 200 and is_like(fur, creatures.coats[in_front.herd])
  expect is_petal(color_of(tab, vec2(0.6 - flower.y, flower.x)))

  tab.finger_down(css(".dial svg"), 0.0, 32.0)
  tab.finger_up()
  wait(50ms)
  expect tab.attribute("The blue sun", "aria-valuetext") == "bearing 180°, 30° high"
  expect look_of(color_of(tab, vec2(50, -22))) == :red
}
