// The figures that the herds have cropped, until they fade. They only show where the grazers have
// been, and have nothing to do with the food, which is in pasture.stet.
import shading { Vec2 }
import ./sky { day_ticks }

pub const fading_ticks = day_ticks

// Each grazer's line is made of straight strokes that are about this many paces long.
const stroke_length: F32 = 0.7

pub data Stroke { from: Vec2, to: Vec2, herd: u32, tick: u32 }

// How much of a stroke still shows, from 1.0 when it's fresh to 0.0 when it has faded.
pub fn Stroke.freshness(self, now: u32) -> F32 { max(1 - F32(now -% @tick) / fading_ticks, 0) }

// The oldest strokes come first. `line_ends` has the end of each line that's still being cropped.
pub type Figures { pub readonly strokes: List<Stroke> = [], line_ends: Map<Int, Vec2> = Map() }

pub fn Figures.new() -> Figures { Figures {} }

// Carries a grazer's line on to this place.
pub fn Figures.crop(edit self, grazer: Int, herd: Int, at: Vec2, tick: Int) {
  edit end = @line_ends.get_or_insert(grazer, at)
  if (at - end).length() < stroke_length { return }
  @strokes.push(Stroke { from: end, to: at, herd: u32(herd), tick: u32.wrap(tick) })
  end = at
}

// Ends a grazer's line, so that its next one isn't joined to it.
pub fn Figures.lift(edit self, grazer: Int) { _ = @line_ends.swap_remove(grazer) }

pub fn Figures.drop_faded(edit self, tick: Int) {
  now = u32.wrap(tick)
  @strokes.remove_range(0, @strokes.partition_point(stroke => stroke.freshness(now) == 0))
}
