// What a bloom is. Its petals are kept in pasture.stet, and sites.stet says where one may stand.
import shading { Vec2 }
import ../rules/belly
import ../rules/headcount { herd_size }
import ./layout { Layout }

// A bloom is known by its middle, which is where four plots meet. No two have the same one.
pub type Bloom = Vec2

pub const radius: F32 = 6
pub const plot_count = 32

// A bloom would fill a herd from empty.
pub const food = herd_size * belly.full

// They come row by row, so two blooms' lists match plot for plot.
pub fn plots_of(bloom: Bloom, layout: Layout) -> List<Int> { layout.plots_within(bloom, radius) }
