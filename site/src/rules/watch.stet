// How a grazer foresees the end of a patch of shade. It glances at the patch's edges a few times a
// second, and supposes that each will go on moving as it did between the last two glances. This
// module knows nothing of suns or towers, so a forecast can only come from what was seen.
import ./ticks { Ticks }

pub const glance_ticks = 15
const most_glances = ticks.horizon / glance_ticks

// Edges are measured in hundredths of a pace, along each of four axes that are 45 degrees apart.
pub const marks_per_pace = 100
pub const axis_count = 4
pub const farthest = 100_000
pub type Mark = Int where -farthest <= it <= farthest

// A patch that's narrower than this is no use to a grazer.
pub const least_width = 2 * marks_per_pace

// Where the two opposite edges of a patch lie along one axis.
pub data Span { low: Mark, high: Mark }

pub type Outline = [Span; axis_count]

// The last two glances at one patch. Other modules can't write them, so they're always outlines
// that were passed to `new` or to `see`.
pub type Watch { pub readonly earlier: Outline, pub readonly latest: Outline }

// At first sight, nothing has been seen to move.
pub fn Watch.new(seen: Outline) -> Watch {
  claim result.earlier == seen and result.latest == seen

  Watch { earlier: seen, latest: seen }
}

pub fn Watch.see(edit self, seen: Outline) {
  claim @earlier == old @latest and @latest == seen

  (@earlier, @latest) = (@latest, seen)
}

// How long the patch is expected to stay wide enough in every direction.
pub fn Watch.lasts(self) -> Ticks {
  // Until then, the edges that it has watched leave enough room, and a glance later they don't.
  claim every glances in 0..result / glance_ticks {
    every axis in 0..axis_count { expected_width(self, axis, glances) >= least_width }
  }

  claim result == ticks.horizon or any axis in 0..axis_count {
    expected_width(self, axis, result / glance_ticks) < least_width
  }

  // It never expects a roomy patch to end unless it has seen that patch get narrower.
  claim if every axis in 0..axis_count {
    @latest[axis].width() >= max(@earlier[axis].width(), least_width)
  } {
    result == ticks.horizon
  }

  var soonest = most_glances
  for axis in 0..axis_count {
    soonest = min(soonest, glances_until_closed(@earlier[axis], @latest[axis]))
  }

  soonest * glance_ticks
}

// Where the edges are expected to be, after this many more glances.
pub fn Watch.expected(self, glances: Int) -> Outline {
  var outline = @latest
  for axis in 0..axis_count {
    (earlier, latest) = (@earlier[axis], @latest[axis])
    outline[axis] = Span {
      low: carried_on(earlier.low, latest.low, glances),
      high: carried_on(earlier.high, latest.high, glances),
    }
  }

  outline
}

fn carried_on(earlier: Mark, latest: Mark, glances: Int) -> Mark {
  (latest + (latest - earlier) * glances).clamp(-farthest, farthest)
}

fn glances_until_closed(earlier: Span, latest: Span) -> Int {
  (spare, closing) = (latest.width() - least_width, earlier.width() - latest.width())
  if spare < 0 { return 0 }
  if closing <= 0 { return most_glances }
  min(spare / closing + 1, most_glances)
}

pub fn Span.width(self) -> Int { @high - @low }

// How far apart two edges would be, if each went on as it was seen to move.
spec fn expected_width(watch: Watch, axis: Int, glances: Int) -> Int {
  (earlier, latest) = (watch.earlier[axis], watch.latest[axis])
  high = latest.high + (latest.high - earlier.high) * glances
  low = latest.low + (latest.low - earlier.low) * glances
  high - low
}
