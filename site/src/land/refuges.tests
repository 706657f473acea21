import ./shade { crossed_suns }
import ./sky { Sky }

fn plain_with(places: [Vec2]) -> Plain {
  var plain = Plain(vec2(60, 60))
  for place in places { _ = plain.raise(place, 16) }
  for _ in 0..600 { plain.step() }
  plain
}

test "two shadows that cross squarely make one square refuge" {
  plain = plain_with([vec2(-15, 0), vec2(5, -20)])
  [refuge] = survey(Shade.of(crossed_suns(), plain.towers), plain) else panic("expected one")
  expect refuge.id == RefugeId { red: 0, blue: 1 }
  expect (refuge.center - vec2(5, 0)).length() < 0.01 and refuge.area.is_near(8.64 * 8.64, 0.1)
  expect refuge.outline[0] == Span { low: 68, high: 932 }
  expect refuge.outline[2] == Span { low: -432, high: 432 }
  expect measure(refuge.id, corners_within(refuge.outline))?.area.is_near(refuge.area, 0.2) == true
}

test "a refuge is still the same one after an older tower has sunk" {
  var plain = plain_with([vec2(40, 40), vec2(-15, 0), vec2(5, -20)])
  before = survey(Shade.of(crossed_suns(), plain.towers), plain)
  plain.sink(0)
  for _ in 0..600 { plain.step() }
  expect plain.towers.size == 2 and before.size == 1
  expect survey(Shade.of(crossed_suns(), plain.towers), plain) == before
}

test "shadows that fall short of each other make none" {
  plain = plain_with([vec2(-45, 0), vec2(5, -20)])
  expect survey(Shade.of(crossed_suns(), plain.towers), plain).is_empty()
}

test "at any hour, the middle of each refuge is on the plain and hidden from both suns" (
  tick: u16,
) {
  plain = Plain.settled(false)
  shade = Shade.of(Sky(tick), plain.towers)
  for refuge in survey(shade, plain) {
    expect shade.suns_on(refuge.center) == 0
    expect refuge.center.x.abs() < plain.extent.x and refuge.center.y.abs() < plain.extent.y
  }
}

test "a tower that has only just been started makes no refuge" {
  var plain = plain_with([vec2(-15, 0)])
  _ = plain.raise(vec2(40, 40), 16)
  expect survey(Shade.of(crossed_suns(), plain.towers), plain).is_empty()
}
