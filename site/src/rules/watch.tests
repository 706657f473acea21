// A patch that's ten paces wide along three axes, and has this span along the last.
fn patch(low: Mark, high: Mark) -> Outline {
  wide = Span { low: 0, high: 1000 }
  [wide, wide, wide, Span { low, high }]
}

fn watched(outlines: [Outline]) -> Watch {
  var watch = Watch(outlines[0])
  for outline in outlines[1..] { watch.see(outline) }
  watch
}

test "a patch that has only been seen once is expected to last" {
  expect watched([patch(0, 300)]).lasts() == ticks.horizon
}

test "edges that close by half a pace a glance use up four spare paces after nine glances" {
  expect watched([patch(0, 650), patch(20, 620)]).lasts() == 9 * glance_ticks
}

test "each edge is expected to go on as it was seen to move" {
  expect watched([patch(0, 650), patch(20, 620)]).expected(4) == patch(100, 500)
}

test "a patch that drifts or grows is expected to last" {
  expect watched([patch(0, 600), patch(90, 690)]).lasts() == ticks.horizon
  expect watched([patch(0, 600), patch(-10, 610)]).lasts() == ticks.horizon
}

test "a grazer changes its mind when the edges stop closing" {
  expect watched([patch(0, 900), patch(0, 600), patch(0, 600)]).lasts() == ticks.horizon
}

test "a sliver is no use, even if it's growing" {
  expect watched([patch(0, 100), patch(0, 199)]).lasts() == 0
}
