import ../rules/ticks

// Lets the towers rise and sink, as they do in a pause. In ten seconds they've all finished.
pub fn settle(edit plain: Plain, seconds: Int = 10) {
  for _ in 0..seconds * ticks.per_second { plain.step() }
}

test "all of the first towers fit, whichever way the plain is turned" (is_tall: Bool) {
  expect Plain.settled(is_tall).towers.size == first_towers.size
}

test "a tower rises to its height, grows up to the limit, and is gone once it has sunk" {
  var plain = Plain(vec2(50, 50))
  id = plain.raise(vec2(0, 0), 16) else panic("there's room")
  settle(edit plain)
  expect plain.towers[0].height.is_near(16, 0.01)

  plain.heighten(id, 100)
  settle(edit plain)
  expect plain.towers[0].height.is_near(most_height, 0.01)

  plain.sink(id)
  settle(edit plain)
  expect plain.towers.is_empty()
}

test "a tower can't stand on another or off the plain, or grow into its neighbor" {
  var plain = Plain(vec2(50, 50))
  id = plain.raise(vec2(0, 0), 16) else panic("there's room")
  expect plain.raise(vec2(9, 0), 16) is none and plain.raise(vec2(0, 47), 16) is none
  expect plain.raise(vec2(12, 0), 16) is not none

  plain.heighten(id, 100)
  expect plain.towers[0].goal == 16
}

test "the plain holds only so many towers" {
  var plain = Plain(vec2(500, 50))
  for k in 0..30 { _ = plain.raise(vec2(F32(k) * 15, 0), 12) }
  expect plain.towers.size == most_towers
}

test "anything is moved clear of the stone and onto the plain" (x: i8, y: i8) {
  plain = Plain.settled(false)
  place = plain.clear_of_stone(vec2(F32(x), F32(y)), 1)
  expect place.x.abs() <= 67 and place.y.abs() <= 41
  expect plain.towers.all(tower => (place - tower.at).length() > tower.radius() + 0.99)
}
