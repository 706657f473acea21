// The page as a whole: with no GPU or a lost one, and on a phone.
import shading { vec2 }
import test_tabs { css, open_tab, wait }
import ./draw/creatures
import ./draw/flowers
import ./helpers/pixels {
  Look, brightest, canvas, color_of, is_like, is_petal, is_stone, look_due, look_of,
}
import ./helpers/tabs { click_at, open_phone, open_world, skip, skip_time, world_on_page }
import ./viewer/turn { unturned }

with test_tabs

test "without WebGPU, the page says what it needs" {
  expect open_tab("/").is_visible("This page needs WebGPU.")
}

test "the world goes on when a GPU that was lost comes back" {
  set_time_limit(4m)
  var world = world_on_page()
  tab = open_world()
  click_at(tab, vec2(-52, 14))
  skip(tab, edit world, 2)
  tab.lose_gpu(missing_for: 1s)
  skip(tab, edit world, 3)
  expect is_stone(color_of(tab, vec2(-52, 9)))
}

test "on a phone the panels fit without overlapping, and a finger raises a tower" {
  set_time_limit(4m)
  tab = open_phone()
  panels = tab.bounding_boxes(css(".panel"))
  expect panels.size == 2
  for k, panel in panels {
    expect panel.x >= 0.0 and panel.x + panel.width <= 360.0
    expect not panels[..k].any(other => other.overlaps(panel))
  }

  // The plain is turned on its side, at about four pixels to a pace.
  expect not is_stone(tab.color_at(canvas, 260.0, 63.0))
  tab.finger_down(canvas, 260.0, 83.0)
  tab.finger_up()
  skip_time(tab, 3)
  expect is_stone(tab.color_at(canvas, 260.0, 63.0))
}

test "on a phone that's turned after loading, the plain fills the window and the dial turns with it" {
  set_time_limit(8m)
  (tab, world) = (open_phone(), world_on_page(is_tall: true))
  tab.click("Pause")
  tab.resize(904, 450)
  wait(50ms)

  // The tall plain now lies on its side, at five pixels to a pace.
  places = List.filled_by(80 * 130, k => vec2(F32(k % 80 - 40), F32(k / 80 - 65)))
  for look in [Look.sunlit, Look.red, Look.blue, Look.violet] {
    // A tower's picture now covers the ground to its left on the plain.
    due = places.filter(place => {
      look_due(world, place) == look
        and world.plain.towers.all(tower => (tower.at - vec2(3, 0) - place).length() > 9)
    })

    for place in [due[0], due[due.size - 1]] {
      expect look_of(color_of(tab, vec2(-place.y, place.x))) == look
    }
  }

  // The tower at (22, 48) and the herds stand upright, and the blooms have turned too.
  expect is_stone(color_of(tab, vec2(-48, 22 - 6.5)))
  in_front = world.herds.grazers.max_by(one => one.gait.at.x) else panic("there are grazers")
  (grazer, flower) = (in_front.gait.at, flowers.all(world, unturned)[0].at)
  fur = color_of(tab, vec2(-grazer.y, grazer.x - 1.1))
  expect brightest(fur) > 200 and is_like(fur, creatures.coats[in_front.herd])
  expect is_petal(color_of(tab, vec2(0.6 - flower.y, flower.x)))

  tab.finger_down(css(".dial svg"), 0.0, 32.0)
  tab.finger_up()
  wait(50ms)
  expect tab.attribute("The blue sun", "aria-valuetext") == "bearing 180°, 30° high"
  expect look_of(color_of(tab, vec2(50, -22))) == :red
}
