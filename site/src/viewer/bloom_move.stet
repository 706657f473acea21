// How far the viewer has got with moving a bloom, which stays where it is until it has been placed.
import ../land/blooms { Bloom }
import ../world { World }

pub type BloomMove = off | choosing | placing(Bloom)
