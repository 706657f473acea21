import shading { vec2 }
import ./layout { Layout }
import ./towers { settle }

test "blooms open where the least has been grazed" (seed: u8) {
  plain = Plain(vec2(40, 30))
  spared = [vec2(-30, 20), vec2(34, -24), vec2(2, 4), vec2(-20, -10)]
  var pasture = Pasture(plain.extent)
  for plot in 0..pasture.plots.size {
    at = pasture.layout.middle_of(plot)
    _ = pasture.give(at, spared.find_where(place => (place - at).length() < 6) else 1000, [])
  }

  expect at_dawn(pasture, plain, seed) == spared[..3]
}

test "blooms are on the plain, and clear of each other and of towers that are still rising" (
  seed: u8,
  places: [(i8, i8); 11],
) {
  var plain = Plain.settled(false)
  for (x, y) in places { _ = plain.raise(vec2(F32(x) / 2, F32(y) / 3), 16) }
  found = at_dawn(Pasture(plain.extent), plain, seed)
  settle(edit plain)
  expect found.size == 3
  for k, site in found {
    expect site.x.abs() <= 62 and site.y.abs() <= 36
    expect found[..k].all(other => (other - site).length() >= 12)
    expect plain.towers.all(tower => (tower.at - site).length() >= tower.radius() + 6)
  }
}

test "where there's no room, fewer open" {
  var strip = Plain(vec2(20, 8)), yard = Plain(vec2(10, 10))
  _ = strip.raise(Vec2.zero(), 16)
  _ = yard.raise(Vec2.zero(), 16)
  expect at_dawn(Pasture(strip.extent), strip, 1).size == 2
  expect at_dawn(Pasture(yard.extent), yard, 1).is_empty()
}

test "a moved bloom lands on the nearest corner within two paces that has room, if there is one" (
  x: i16,
  y: i16,
) {
  (plain, other) = (Plain.settled(false), vec2(8, 2))
  wanted = vec2(F32(x % 720), F32(y % 460)) / 10
  roomy = List
    .filled_by(63 * 37, k => vec2(F32(k % 63 * 2 - 62), F32(k / 63 * 2 - 36)))
    .filter(at => {
      (at - wanted).length() <= 2
        and (at - other).length() >= 12
        and plain.towers.all(tower => (tower.at - at).length() >= tower.radius() + 6)
    })

  if near(wanted, Layout.of(plain.extent), plain, [other]) is some(site) {
    expect roomy.has(site) and roomy.all(at => (at - wanted).length() >= (site - wanted).length())
  } else {
    expect roomy.is_empty()
  }
}

// The plain is 80 paces by 60, and has another bloom in its middle.
fn site_beside_one(x: F32, y: F32) -> Vec2? {
  near(vec2(x, y), Layout.of(vec2(40, 30)), Plain(vec2(40, 30)), [Vec2.zero()])
}

test "a moved bloom may touch the plain's edge or another bloom, and gives way by two paces at most" {
  expect site_beside_one(34, -24) == vec2(34, -24) and site_beside_one(0, -26) == vec2(0, -24)
  expect site_beside_one(36, 0) == vec2(34, 0) and site_beside_one(36.1, 0) is none
  expect site_beside_one(10.5, 0) == vec2(12, 0) and site_beside_one(9.9, 0) is none
  expect site_beside_one(500, -500) is none
}
