import shading { vec2 }

test "each grazer crops a line of its own, which breaks where it stops grazing" {
  var figures = Figures()
  for x in 0..3 {
    figures.crop(0, 0, vec2(F32(x), 0), x)
    figures.crop(1, 4, vec2(F32(x) * 0.1, 9), x)
  }

  figures.lift(0)
  for x in 20..22 { figures.crop(0, 0, vec2(F32(x), 0), x) }
  expect figures.strokes.map(stroke => (stroke.from.x, stroke.to.x)) == [(0, 1), (1, 2), (20, 21)]
}

test "a stroke fades in a day" {
  var figures = Figures()
  for x in 0..3 { figures.crop(0, 0, vec2(F32(x), 0), x * 100) }
  figures.drop_faded(99 + fading_ticks)
  expect figures.strokes.size == 2

  figures.drop_faded(100 + fading_ticks)
  expect figures.strokes.map(stroke => stroke.tick) == [200]
}
