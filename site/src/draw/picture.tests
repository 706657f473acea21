// The picture on the page, read back a pixel at a time beside the world that it should show.
import math { tau }
import shading { Vec2, direction, vec2 }
import test_tabs { TestColor, css, wait }
import ../grazers/grazer { Grazer }
import ../helpers/pixels {
  Look, all_over_the_plain, brightest, color_of, fitted_to, is_in_plain_view, is_like, is_mid_pixel,
  light_due, look_due, look_of, plots_around,
}
import ../helpers/tabs { open_world, point_at, sink_towers, skip, skip_time, world_on_page }
import ../helpers/time { dusk }
import ../land/pasture { full_lichen }
import ../land/sky { Star }
import ../land/towers { settle }
import ../rules/body { heat_limit }
import ../rules/ticks
import ../world { with_suns_turned }

with test_tabs

test "the ground is sunlit, red, blue or violet just where the rules put the shadows" {
  set_time_limit(4m)
  (tab, world) = (open_world(), world_on_page())
  places = all_over_the_plain()
  for look in [Look.sunlit, Look.red, Look.blue, Look.violet] {
    due = places.filter(place => look_due(world, place) == look)
    expect due.size >= 3
    for k in 0..3 { expect look_of(color_of(tab, due[k * due.size / 3])) == look }
  }
}

test "each herd is drawn where it stands, in its own color" {
  set_time_limit(4m)
  (tab, world) = (open_world(), world_on_page())
  for herd, coat in creatures.coats {
    grazer = world.herds.grazers.first_where(
      one => one.herd == herd and is_in_plain_view(world, one)
    ) else panic("every herd starts in view")
    color = color_of(tab, grazer.gait.at - vec2(0, 1.1))
    expect brightest(color) > 200
    expect is_like(color, coat)
  }
}

test "by day each line has its herd's color, in sun or shadow, and bare ground is darker than lichen" {
  set_time_limit(4m)
  var world = world_on_page()
  tab = open_world()
  skip(tab, edit world, 20)
  lines = world.figures.strokes.filter(stroke => {
    is_mid_pixel(stroke.to)
      and plots_around(world, stroke.to).all(plot => plot.petals == 0)
      and world.figures.strokes.all(
        other => other.herd == stroke.herd or (other.to - stroke.to).length() > 1
      )
  })

  for herd, coat in creatures.coats {
    stroke = lines.last_where(
      stroke => Int(stroke.herd) == herd and light_due(world, stroke.to) == :sunlit
    ) else panic("every herd has left a trail")
    expect brightest(color_of(tab, stroke.to)) > 180 and is_like(color_of(tab, stroke.to), coat)
  }

  // Every coat has more green than the ground has in either shadow.
  for look in [Look.red, Look.blue] {
    stroke = lines.last_where(stroke => light_due(world, stroke.to) == look)
      else panic("trails cross both")
    expect color_of(tab, stroke.to).g > 125
  }

  places = all_over_the_plain()
  bare = places.first_where(place => {
    light_due(world, place) == :sunlit
      and plots_around(world, place).all(plot => plot.food() < full_lichen / 10)
      and world.figures.strokes.all(stroke => (stroke.to - place).length() > 0.6)
  }) else panic("the herds have stripped some ground")

  expect color_of(tab, bare).g < 140 and color_of(tab, vec2(-55, -25)).g > 155
  expect color_of(tab, vec2(-55, -25)).b < 150
}

test "at night the ground is dark, and each herd's rosette glows in its color" {
  set_time_limit(16m)
  var world = world_on_page()
  tab = open_world()
  skip(tab, edit world, 134)
  expect tab.has_text(css(".time"), "Night 1") and tab.count(css(".hint")) == 0
  uncropped = List
      .filled_by(30, k => vec2(-66, F32(38 - k)))
      .first_where(place => world.figures.strokes.all(stroke => (stroke.to - place).length() > 3))
    else panic("the herds can't crop it all in a day")
  expect world.sky.is_night() and brightest(color_of(tab, uncropped)) < 90

  for herd, coat in creatures.coats {
    stroke = world.figures.strokes.last_where(
      stroke => Int(stroke.herd) == herd and light_due(world, stroke.to) is not none
    ) else panic("every herd has been cropping its rosette")
    color = color_of(tab, stroke.to)
    expect brightest(color) > 170 and is_like(color, coat)
  }
}

fn is_dusty(color: TestColor) -> Bool { color.g > 130 and color.r > 150 }

// A place in some grazer's shadow from one sun, which the other sun reaches and no grazer covers.
fn lone_shadow(world: World, star: Star) -> Vec2 {
  grazers = world.herds.neighbors(world.sky)
  other: Star = if star == :red { :blue } else { :red }
  place = grazers.map(grazer => grazer.shadow(star).tip()).first_where(tip => {
    grazers.all(grazer => {
      grazer.shadow(other).depth(tip) < -1 and (grazer.at - vec2(0, 1) - tip).length() > 2.5
    })
  })

  place else panic("some grazer is at the edge of its herd")
}

fn very_hot_in_view(world: World) -> Grazer? {
  world.herds.grazers.first_where(grazer => {
    not grazer.body.is_burrowed
      and grazer.body.heat >= heat_limit * 3 / 4
      and is_in_plain_view(world, grazer)
  })
}

test "sinking towers raise dust, and the herds then turn red and leave dark burrows" {
  set_time_limit(16m)
  var world = world_on_page()
  tab = open_world()
  tab.click("Pause")
  in_a_wedge = List.filled_by(5, k => vec2(-50, -4) + direction(0.9 + F32(k) * 0.15) * 5.2)
  expect not in_a_wedge.any(place => is_dusty(color_of(tab, place)))
  sink_towers(tab, edit world)
  wait(50ms)
  expect in_a_wedge.any(place => is_dusty(color_of(tab, place)))

  // The towers finish sinking in the pause, so every grazer starts to warm at once.
  skip_time(tab, 4)
  settle(edit world.plain, seconds: 4)
  tab.click("Pause")
  skip(tab, edit world, 2)
  expect look_of(color_of(tab, lone_shadow(world, :red))) == :blue
  expect look_of(color_of(tab, lone_shadow(world, :blue))) == :red

  // Those that can be seen may have been sheltering behind the others.
  while very_hot_in_view(world) is none and world.herds.census().above > 0 {
    skip(tab, edit world, 1)
  }

  hot = very_hot_in_view(world) else panic("they don't all burrow unseen")
  flushed = color_of(tab, hot.gait.at - vec2(0, 1))
  expect flushed.r > 230 and flushed.r > flushed.g + 40 and flushed.r > flushed.b + 40

  skip(tab, edit world, 10)
  expect brightest(color_of(tab, world.herds.grazers[hot.id].gait.at + vec2(0, 0.5))) < 90
}

test "the pointer's ring passes behind the faces in a crowd" {
  set_time_limit(4m)
  (tab, grazers) = (open_world(), world_on_page().herds.grazers)
  tab.click("Pause")
  neighbor = grazers[10..].min_by(other => (other.gait.at - grazers[9].gait.at).length())
    else panic("it has a herd")
  toward_face = (neighbor.gait.at - vec2(0, 0.4) - grazers[9].gait.at).normalize_or_zero()
  on_ring = List.filled_by(
    5,
    k => grazers[9].gait.at + toward_face.rotate(direction(F32(k - 2) * 0.1)) * 2.1,
  )
  before = on_ring.map(place => color_of(tab, place))
  point_at(tab, grazers[9].gait.at)
  wait(50ms)
  expect on_ring.map(place => color_of(tab, place)) == before
}

// Whether it has company within five paces, and all of that is from its own herd.
fn is_among_its_own(world: World, grazer: Grazer) -> Bool {
  company = world.herds.neighbors(world.sky)
    .filter(other => other.id != grazer.id and (other.at - grazer.gait.at).length() < 5)
  company.size >= 2 and company.all(other => other.herd == grazer.herd)
}

// Runs the world up to a tick, and returns how far round each grazer has turned since its line
// was last broken.
fn turns_until(edit world: World, tick: Int) -> List<F32> {
  var turns = List.filled(world.herds.grazers.size, F32(0))
  while world.sky.tick < tick {
    facings = world.herds.grazers.map(grazer => grazer.gait.facing)
    world.step()
    for k, grazer in world.herds.grazers {
      turns[k] = if grazer.is_grazing() {
        turns[k] + facings[k].cross(grazer.gait.facing)
      } else {
        0
      }
    }
  }

  turns
}

// Runs the world until 40 seconds before the seventh dusk, and returns the grazers that are then
// among their own herd, with a whole loop behind them.
fn looping_on_day_7(edit world: World) -> List<Grazer> {
  turns = turns_until(edit world, dusk(7) - 40 * ticks.per_second)
  world.herds.grazers.filter(
    grazer => is_among_its_own(world, grazer) and turns[grazer.id].abs() >= tau
  )
}

// How many of those there are, if the suns start this many thousandths of a radian further round.
fn looping_if_nudged(thousandths: Int) -> Int {
  var world = with_suns_turned(false, F32(thousandths) / 1000)
  looping_on_day_7(edit world).size
}

// This passes partly by luck, since it looks at one instant of a chaotic week, and any change to
// the grazers or the land draws that luck afresh. If the count of looping grazers falls short, try
// sixteen skies that are nearly the same:
//
//     stet eval site/src/draw/picture.stet --for 9m 'looping_if_nudged(each(0..16))'
//
// Those give from 9 to 37, and 13 of them have the 23 that are needed. If about as many still do,
// and the twelve-day test in viewer/balance.tests passes, it was bad luck. If half or more fall
// short, the herds really do scatter. A wrong time on the page is always a bug, and so is a wrong
// color, unless a screenshot shows another herd's line across that very pixel.
test "left alone until day 7, most grazers are in groups of one color, with their loops behind them" {
  set_time_limit(120m)
  var world = world_on_page()
  looping = looping_on_day_7(edit world)
  expect looping.size > 45 / 2

  (tab, framing) = (open_world(), fitted_to(vec2(1096, 800)))
  tab.resize(1280, 800)
  tab.click("Hurry")
  skip_time(tab, 333)
  expect tab.texts(css(".time")) == ["Day 7 · night in 0:40"]
  for herd in Set.of(looping.map(grazer => grazer.herd)) {
    // This is the newest piece of its line that fills a pixel and is clear of all else.
    stroke = world.figures.strokes.last_where(stroke => {
      Int(stroke.herd) == herd
        and is_mid_pixel(stroke.to, framing)
        and light_due(world, stroke.to) is not none
    }) else panic("it has been grazing")

    expect world.sky.tick - Int(stroke.tick) < 20 * ticks.per_second
    color = color_of(tab, stroke.to, framing)
    expect brightest(color) > 180 and is_like(color, creatures.coats[herd])
  }
}
