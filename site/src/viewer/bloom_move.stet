// How far the viewer has got with moving a bloom, which stays where it is until it has been placed.
import ../land/blooms { Bloom }
import ../world { World }

pub type BloomMove = off | choosing | placing(Bloom)

// Asking for a move begins one, if there's one to be had, and asking again calls it off.
pub fn BloomMove.toggled(self, world: World) -> BloomMove {
  if self is :off and world.can_move_bloom() { :choosing } else { :off }
}

// What's left of a move once time has passed. Dusk calls it off, and if the chosen bloom has been
// eaten up, the viewer can choose another.
pub fn BloomMove.left_in(self, world: World) -> BloomMove {
  if not world.can_move_bloom() { return :off }
  if self is :placing(bloom) and not world.pasture.has_petals(bloom) { :choosing } else { self }
}
