const noon = daylight_ticks / 2

test "night falls after the daylight, and the next dawn begins a new day" {
  expect not Sky(daylight_ticks - 1).is_night() and Sky(daylight_ticks).is_night()
  expect Sky(day_ticks - 1).is_night() and Sky(day_ticks - 1).day() == 1
  expect not Sky(day_ticks).is_night() and Sky(day_ticks).day() == 2
  expect Sky(noon).daylight() == 1 and Sky(daylight_ticks + 100).daylight() == 0
}

test "a sun goes where it's put, and the other stays where it was" {
  var sky = Sky(noon)
  sky.place(:red, Sun { bearing: 1, height: 0.7 })
  expect sky.sun(:red).bearing.is_near(1, 0.001) and sky.sun(:red).height.is_near(0.7, 0.001)
  expect sky.sun(:blue) == Sky(noon).sun(:blue)
}

test "the viewer can't make a sun set by day or rise at night" {
  var day = Sky(noon), night = Sky(daylight_ticks + 100)
  day.place(:blue, Sun { bearing: 0, height: -1 })
  night.place(:blue, Sun { bearing: 0, height: 1 })
  expect day.sun(:blue).height > 0.15 and night.sun(:blue).height == 0
}
