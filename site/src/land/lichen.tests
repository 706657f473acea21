import shading { vec2 }

test "each grazer crops a line of its own, which breaks where it stops eating" {
  var lichen = Lichen()
  for x in 0..3 {
    lichen.crop(0, 0, vec2(F32(x), 0), x)
    lichen.crop(1, 4, vec2(F32(x) * 0.1, 9), x)
  }

  lichen.lift(0)
  for x in 20..22 { lichen.crop(0, 0, vec2(F32(x), 0), x) }
  expect lichen.bites.map(bite => (bite.from.x, bite.to.x)) == [(0, 1), (1, 2), (20, 21)]
}

test "a bite grows over in a day" {
  var lichen = Lichen()
  for x in 0..3 { lichen.crop(0, 0, vec2(F32(x), 0), x * 100) }
  lichen.regrow(99 + regrowth_ticks)
  expect lichen.bites.size == 2

  lichen.regrow(100 + regrowth_ticks)
  expect lichen.bites.map(bite => bite.tick) == [200]
}
