import shading { vec2 }
import ../land/pasture { all_food, full_lichen, plot_under }
import ./grazer { grazing_at }
import ./mind { scene_with, unlearn }

// Undoes all that the grazers have learned, to make herds that others can be compared with.
pub fn unlearn_all(edit herds: Herds) {
  for edit grazer in herds.grazers { unlearn(edit grazer.mind) }
}

// Puts another grazer in the place of the one with its id.
pub fn put(edit herds: Herds, grazer: Grazer) { herds.grazers[grazer.id] = grazer }

test "two hungry grazers on one spot gain just what it had between them, and leave it bare" {
  (spot, had, hungry) = (vec2(1, 1), belly.mouthful - 1, 30 * belly.one_percent)
  var herds = Herds.new(_ => spot), pasture = Pasture(vec2(60, 60))
  for id in 0..2 {
    put(edit herds, Grazer { ..grazing_at(id, spot), belly: hungry })
  }

  _ = pasture.give(spot, full_lichen - had, [])
  before = all_food(pasture)

  herds.feed(edit pasture, scene_with(none))
  expect herds.grazers[0].belly + herds.grazers[1].belly == 2 * hungry + had
  expect plot_under(pasture, spot).food() == 0 and all_food(pasture) == before - had
}
