import test_tabs { css, wait }
import ../helpers/pixels { canvas }
import ../helpers/tabs { open_phone, open_world, sink_towers, skip, world_on_page }
import ../rules/belly

with test_tabs

test "the page tells the time, and counts the grazers above and below ground" {
  set_time_limit(16m)
  var world = world_on_page()
  tab = open_world()
  expect tab.texts(css(".status-panel p")) == [
    "Day 1 · night in 1:49",
    "45 above ground, 0 burrowed",
    "They leave a closing refuge about 0.3 s early.",
    "Drag the suns",
  ]

  sink_towers(tab, edit world)
  skip(tab, edit world, 15)
  expect tab.texts(css(".time, .census"))
    == ["Day 1 · night in 1:34", "0 above ground, 45 burrowed"]
  expect tab.count(css(".tally .below")) == 45
}

test "the status gives each herd's mean belly" {
  set_time_limit(8m)
  var world = world_on_page()
  tab = open_world()
  expect tab.texts(css(".herd")) == ["Cream 60%", "Mint 60%", "Honey 60%", "Frost 60%", "Lilac 60%"]

  skip(tab, edit world, 30)
  due = List.filled_by(5, herd => {
    total = world.herds.grazers[herd * 9..herd * 9 + 9].sum(grazer => Int(grazer.belly))
    "{families[herd]} {(F64(total * 100) / F64(9 * belly.full)).to_fixed(0)}%"
  })

  expect tab.texts(css(".herd")) == due
}

test "in a window of any shape, the status holds all of its words and covers none of the world" {
  set_time_limit(8m)
  tab = if each(false, true) { open_phone() } else { open_world() }
  tab.set_gpu_drawing(false)
  for (width, height) in [
    (1280, 800), (1030, 700), (1030, 530), (660, 900), (360, 720), (320, 568), (844, 390),
    (568, 320),
  ] {
    tab.resize(width, height)
    wait(50ms)
    (status, plain) = (tab.bounding_box(css(".status-panel")), tab.bounding_box(canvas))
    expect not status.overlaps(plain)
    expect status.width * status.height + plain.width * plain.height == F64(width * height)

    parts = tab.bounding_boxes(css("h1, .time, .census, .herd, .controls button, .dial"))
    for k, part in parts {
      expect part.width > 0.0 and not parts[..k].any(other => other.overlaps(part))
    }

    for part in tab.bounding_boxes(css(".status-panel :is(h1, .time, .census, .herd, button)")) {
      expect part.x >= 0.0 and part.x + part.width <= status.width
      expect part.y >= 0.0 and part.y + part.height <= status.height
    }
  }
}
