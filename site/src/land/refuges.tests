import ./pasture { full_lichen }
import ./shade { crossed_suns }
import ./sky { Sky, Star, Sun, daylight_ticks }
import ./towers { settle }

fn plain_with(places: [Vec2]) -> Plain {
  var plain = Plain(vec2(60, 60))
  for place in places { _ = plain.raise(place, 16) }
  settle(edit plain)
  plain
}

test "two shadows that cross squarely make one square refuge" {
  plain = plain_with([vec2(-15, 0), vec2(5, -20)])
  [refuge] = survey(Shade.of(crossed_suns(), plain.towers), plain) else panic("expected one")
  expect refuge.id == RefugeId { red: 0, blue: 1 }
  expect (refuge.center - vec2(5, 0)).length() < 0.01 and refuge.area.is_near(8.64 * 8.64, 0.1)
  expect refuge.outline[0] == Span { low: 68, high: 932 }
  expect refuge.outline[2] == Span { low: -432, high: 432 }
  expect measure(refuge.id, corners_within(refuge.outline))?.area.is_near(refuge.area, 0.2) == true
}

test "a refuge is still the same one after an older tower has sunk" {
  var plain = plain_with([vec2(40, 40), vec2(-15, 0), vec2(5, -20)])
  before = survey(Shade.of(crossed_suns(), plain.towers), plain)
  plain.sink(0)
  settle(edit plain)
  expect plain.towers.size == 2 and before.size == 1
  expect survey(Shade.of(crossed_suns(), plain.towers), plain) == before
}

test "shadows that fall short of each other make none" {
  plain = plain_with([vec2(-45, 0), vec2(5, -20)])
  expect survey(Shade.of(crossed_suns(), plain.towers), plain).is_empty()
}

test "at any hour, the middle of each refuge is on the plain and hidden from both suns" (
  tick: u16,
) {
  plain = Plain.settled(false)
  shade = Shade.of(Sky(tick), plain.towers)
  for refuge in survey(shade, plain) {
    expect shade.suns_on(refuge.center) == 0
    expect refuge.center.x.abs() < plain.extent.x and refuge.center.y.abs() < plain.extent.y
  }
}

test "a tower that has only just been started makes no refuge" {
  var plain = plain_with([vec2(-15, 0)])
  _ = plain.raise(vec2(40, 40), 16)
  expect survey(Shade.of(crossed_suns(), plain.towers), plain).is_empty()
}

test "a refuge doesn't vanish when a tower stands in the middle of it" {
  var sky = crossed_suns()
  sky.place(:blue, sky.sun(:red))
  plain = plain_with([vec2(-20, 0), vec2(0, 0)])
  shade = Shade.of(sky, plain.towers)
  expect shade.suns_on(vec2(-10, 0)) == 0
  expect survey(shade, plain).any(refuge => refuge.id == RefugeId { red: 0, blue: 0 })
}

test "a tower that stands on all of a refuge leaves none" {
  var plain = plain_with([vec2(-15, 0), vec2(5, -20)])
  _ = plain.raise(vec2(5, 0), 28)
  settle(edit plain)
  expect survey(Shade.of(crossed_suns(), plain.towers), plain).is_empty()
}

// Something that happens to the land. Each u8 is a share of the range that the viewer has.
type Change = raise(u8, u8, u8) | sink(u8) | wait(u8) | sun(Star, u8, u8) | align_suns

fn undergo(edit plain: Plain, edit sky: Sky, change: Change) {
  match change {
    :raise(x, y, height) => {
      at = (vec2(F32(x), F32(y)) / 128 - 1) * (plain.extent - 7)
      _ = plain.raise(at, 11 + F32(height) / 15)
    }
    :sink(id) => plain.sink(id % 16)
    :wait(ticks) => for _ in 0..ticks { plain.step() }
    :sun(star, turn, lift) =>
      sky.place(star, Sun { bearing: F32(turn) / 40, height: F32(lift) / 200 })
    :align_suns => sky.place(:blue, sky.sun(:red))
  }
}

test "whatever happens to the land, the middle of each refuge is hidden from both suns" (
  tick: u16,
  changes: [Change; 6],
) {
  var plain = Plain.settled(false), sky = Sky(tick % daylight_ticks)
  for change in changes {
    undergo(edit plain, edit sky, change)
    shade = Shade.of(sky, plain.towers)
    for refuge in survey(shade, plain) { expect shade.suns_on(refuge.center) == 0 }
  }
}

// Whether a place is well inside a shadow, and past the tower that casts it.
fn is_well_inside(shadow: Shadow, place: Vec2) -> Bool {
  shadow.depth(place) > 1.2 and (place - shadow.from).dot(shadow.along) > shadow.radius + 1
}

fn is_between_edges(outline: Outline, place: Vec2) -> Bool {
  every k in 0..axis_count {
    outline[k].low <= mark_at(place.dot(axis(k))) <= outline[k].high
  }
}

test "whatever happens to the land, all open ground where two shadows cross is in a refuge" (
  tick: u16,
  changes: [Change; 6],
) {
  var plain = Plain.settled(false), sky = Sky(tick % daylight_ticks)
  for change in changes { undergo(edit plain, edit sky, change) }
  shade = Shade.of(sky, plain.towers)
  found = survey(shade, plain)
  for k in 0..67 * 41 {
    place = vec2(F32(k % 67 - 33), F32(k / 67 - 20)) * 2
    if plain.towers.any(tower => (tower.at - place).length() < tower.radius() + 1.2) { continue }
    red = shade.red.find_where(shadow => is_well_inside(shadow, place)) else continue
    blue = shade.blue.find_where(shadow => is_well_inside(shadow, place)) else continue
    id = RefugeId { red: plain.towers[red].id, blue: plain.towers[blue].id }
    expect found.any(refuge => refuge.id == id and is_between_edges(refuge.outline, place))
  }
}

test "a refuge has the food of the plots in it, blooms included, but none from under a tower" {
  var plain = plain_with([vec2(-15, 0), vec2(5, -20)]), pasture = Pasture(vec2(60, 60))
  pasture.open_bloom(vec2(14, 0), 3200)
  _ = pasture.give(vec2(5, 1), 7, [])

  // It's five plots by four, and the bloom covers the column on the right.
  expect crumbs_in_first(plain, pasture) == 20 * full_lichen + 4 * 100 - 7

  _ = plain.raise(vec2(12, 0), 16)
  settle(edit plain)
  expect crumbs_in_first(plain, pasture) == 16 * full_lichen - 7
}

fn crumbs_in_first(plain: Plain, pasture: Pasture) -> Int {
  found = survey_with_food(Shade.of(crossed_suns(), plain.towers), plain, pasture)
  found[0].food.sum(morsel => morsel.crumbs)
}

test "whatever happens to the land, a refuge's food is in its shade, and none that's well in is missed" (
  tick: u16,
  changes: [Change; 6],
) {
  var plain = Plain.settled(false), sky = Sky(tick % daylight_ticks)
  for change in changes { undergo(edit plain, edit sky, change) }
  (shade, pasture) = (Shade.of(sky, plain.towers), Pasture(plain.extent))
  places =
    survey_with_food(shade, plain, pasture).flat_map(refuge => refuge.food.map(morsel => morsel.at))
  for place in places {
    expect [shade.red, shade.blue].all(cast => cast.any(shadow => shadow.depth(place) > -0.1))
  }

  for plot in 0..pasture.plots.size {
    place = pasture.layout.middle_of(plot)
    if plain.towers.any(tower => (tower.at - place).length() < tower.radius() + 1.2) { continue }
    if shade.red.any(shadow => is_well_inside(shadow, place))
        and shade.blue.any(shadow => is_well_inside(shadow, place)) {
      expect places.has(place)
    }
  }
}
