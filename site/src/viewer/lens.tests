test "the whole plain fits in a window of any shape" (width: u8) {
  var lens = Lens(vec2(68, 42))
  lens.aspect = F32(width) / 64 + 0.2
  corner = lens.place_at(vec2(1, 1)).abs()
  expect corner.x > 70.9 and corner.y > 44.9 and (corner.x < 71.1 or corner.y < 45.1)
}

test "the place under the pointer stays under it through a zoom and a drag" {
  var lens = Lens(each(vec2(68, 42), vec2(42, 68)))
  place = lens.place_at(vec2(0.7, 0.4))
  lens.move(vec2(0.7, 0.4), 3, Vec2.zero())
  lens.move(vec2(0.6, 0.5), 1, vec2(-0.1, 0.1))
  expect lens.zoom == 3 and (lens.place_at(vec2(0.6, 0.5)) - place).length() < 0.001
}

test "the plain can't be dragged out of the window" {
  var lens = Lens(vec2(68, 42))
  lens.move(vec2(0.5, 0.5), 1000, vec2(9, 9))
  expect lens.zoom == closest and (lens.place_at(Vec2.zero()) - vec2(-71, -45)).length() < 0.001
}

test "a plain fills a window that has been turned as well as it filled it before" {
  var lens = Lens(each(vec2(68, 42), vec2(42, 68)))
  lens.aspect = each(F32(1.6), 1 / 1.6)

  // It has a pace to spare at each end, and none at the sides.
  expect (lens.place_at(vec2(1, 1)).abs() - lens.extent).length().is_near(1, 0.01)
}
