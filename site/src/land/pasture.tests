import shading { vec2 }
import ./shade { tower_at }

pub fn plot_under(pasture: Pasture, at: Vec2) -> Plot {
  pasture.plots[pasture.layout.plot_at(at) else panic("it's on the plain")]
}

pub fn all_food(pasture: Pasture) -> Int { pasture.plots.sum(plot => plot.food()) }

test "bare ground has half of its lichen after 232.5 s, all after three days, and never more" {
  var pasture = Pasture(vec2(4, 4))
  spot = vec2(1, -3)
  whole = pasture.give(spot, 1_000_000, [])
  expect whole > 0 and plot_under(pasture, spot).food() == 0
  for due in [whole / 2, whole, whole] {
    for _ in 0..13_950 { pasture.grow() }
    expect plot_under(pasture, spot).food() == due
  }

  expect pasture == Pasture(vec2(4, 4))
}

test "there's nothing to eat under a tower, or beyond the plain" {
  var pasture = Pasture(vec2(10, 10))
  towers = [tower_at(0, 0, 0)]
  expect [vec2(3, 1), vec2(5, 1), vec2(11, 1)].map(at => pasture.give(at, 7, towers)) == [0, 7, 0]
}

test "a half-eaten bloom moves plot for plot, even onto its old place, and leaves all the lichen" (
  bites: List<(u8, u16)>,
  across: u8,
  down: u8,
) {
  (from, neighbor) = (vec2(2, 0), vec2(-22, 0))
  shift = vec2(F32(across % 13) - 6, F32(down % 13) - 6) * 2
  var pasture = Pasture(vec2(30, 18))
  for at in [from, neighbor] { pasture.open_bloom(at, 32 * 30_000) }
  for (place, crumbs) in bites {
    _ = pasture.give(from + vec2(F32(place % 16), F32(place / 16)) - 8, crumbs, [])
  }

  before = copy pasture
  pasture.move_bloom(from, from + shift)
  expect pasture.blooms == [neighbor, from + shift]
  for k, plot in pasture.plots {
    at = pasture.layout.middle_of(k)
    due = if (at - from - shift).length() < 6 {
      plot_under(before, at - shift).petals
    } else if (at - neighbor).length() < 6 {
      30_000
    } else {
      0
    }

    expect plot == Plot { lichen: before.plots[k].lichen, petals: due }
  }
}
