// The lines that have been cropped into the lichen, and haven't yet grown over. They only show
// where the herds have been, and the food is in pasture.stet.
import shading { Vec2 }
import ./sky { day_ticks }

pub const regrowth_ticks = day_ticks

// A line is made of straight pieces that are about this many paces long.
const bite_length: F32 = 0.7

pub data Bite { from: Vec2, to: Vec2, herd: u32, tick: u32 }

// How much of a bite still shows, from 1.0 when it's fresh to 0.0 when it has grown over.
pub fn Bite.freshness(self, now: u32) -> F32 { max(1 - F32(now -% @tick) / regrowth_ticks, 0) }

// The oldest bites come first. `line_ends` has the last bite's end for each grazer that's eating.
pub type Lichen { pub readonly bites: List<Bite> = [], line_ends: Map<Int, Vec2> = Map() }

pub fn Lichen.new() -> Lichen { Lichen {} }

// Carries a grazer's line on to this place.
pub fn Lichen.crop(edit self, grazer: Int, herd: Int, at: Vec2, tick: Int) {
  edit end = @line_ends.get_or_insert(grazer, at)
  if (at - end).length() < bite_length { return }
  @bites.push(Bite { from: end, to: at, herd: u32(herd), tick: u32.wrap(tick) })
  end = at
}

// Ends a grazer's line, so that its next one isn't joined to it.
pub fn Lichen.lift(edit self, grazer: Int) { _ = @line_ends.swap_remove(grazer) }

pub fn Lichen.regrow(edit self, tick: Int) {
  @bites.remove_range(0, @bites.partition_point(bite => bite.freshness(u32.wrap(tick)) == 0))
}
