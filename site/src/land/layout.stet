// How the plain is divided into square plots, each about as wide as a grazer.
import shading { Vec2, vec2 }
import ./towers { Tower }

pub const plot_width: F32 = 2

// Plots are numbered row by row, from its top left.
pub data Layout { columns: Size, rows: Size }

pub fn Layout.of(extent: Vec2) -> Layout {
  count = extent * 2 / plot_width
  Layout { columns: count.x.ceil().to_int_clamped(), rows: count.y.ceil().to_int_clamped() }
}

// Where a place is, in plots from the top left.
pub fn Layout.in_plots(self, at: Vec2) -> Vec2 {
  at / plot_width + vec2(F32(@columns), F32(@rows)) / 2
}

pub fn Layout.middle_of(self, plot: Int) -> Vec2 {
  (vec2(F32(plot % @columns), F32(plot / @columns)) + 0.5 - @in_plots(Vec2.zero())) * plot_width
}

// Its top left corner.
pub fn Layout.corner_of(self, plot: Int) -> Vec2 { @middle_of(plot) - plot_width / 2 }

// It's none beyond the plain.
pub fn Layout.plot_at(self, at: Vec2) -> Int? {
  place = @in_plots(at)
  (column, row) = (try place.x.floor().to_int(), try place.y.floor().to_int())
  if 0 <= column < @columns and 0 <= row < @rows { row * @columns + column } else { none }
}

// The plots that a rectangle touches.
pub fn Layout.plots_between(self, top_left: Vec2, bottom_right: Vec2) -> List<Int> {
  (low, high) = (@in_plots(top_left), @in_plots(bottom_right) + 1)
  var found = List<Int>()
  for row in low.y.to_int_clamped(0, @rows)..high.y.to_int_clamped(0, @rows) {
    for column in low.x.to_int_clamped(0, @columns)..high.x.to_int_clamped(0, @columns) {
      found.push(row * @columns + column)
    }
  }

  found
}

// The plots whose middles are within this many paces of a place.
pub fn Layout.plots_within(self, at: Vec2, radius: F32) -> List<Int> {
  @plots_between(at - radius, at + radius)
    .filter(plot => (@middle_of(plot) - at).length() <= radius)
}

// A plot is out of reach while a tower stands on its middle.
pub fn Layout.is_under_stone(self, plot: Int, towers: [Tower]) -> Bool {
  middle = @middle_of(plot)
  towers.any(tower => (tower.at - middle).length() < tower.radius())
}
