// A grazer's belly, which is counted in the same crumbs as the food on the ground.

pub const full = 4_200_000
pub type Belly = Int where 0 <= it <= full

pub const one_percent = full / 100
pub const at_first: Belly = 60 * one_percent

// The most that it can eat in a tick.
pub const mouthful = 5600

// How many crumbs it uses up in a tick. A fuller belly falls faster, so a feast soon wears off and
// a lean herd gets by on little.
pub fn burn(belly: Belly) -> Int { 90 + belly / 15_000 }

pub fn is_hungry(belly: Belly) -> Bool { belly < 40 * one_percent }

pub fn is_weak(belly: Belly) -> Bool { belly < 10 * one_percent }

// The share of its speed that it has in a dash.
pub fn vigor(belly: Belly) -> F32 {
  if is_weak(belly) { 0.75 } else { 1 }
}

// What's left after a tick of daylight above ground. Nobody starves.
pub fn digested(belly: Belly) -> Belly {
  claim result < belly or result == 0

  max(belly - burn(belly), 0)
}

// How much it would eat in a tick, which is never more than it has room for.
pub fn appetite(belly: Belly) -> Size { min(full - belly, mouthful) }

expect is_hungry(full * 4 / 10 - 1) and not is_hungry(full * 4 / 10)
expect is_weak(full / 10 - 1) and not is_weak(full / 10)
