// Places on the wide plain, as the page opens.
import shading { Vec2, vec2 }

// These are its three blooms.
pub const far_bloom = vec2(50, 0)
pub const other_blooms: List<Vec2> = [vec2(8, 2), vec2(-34, -2)]

// There's room for a bloom in the clearing, and for a tower on the building plot.
pub const clearing = vec2(-10, -14)
pub const building_plot = vec2(-14, -34)

// With these, the plain has its fill of towers.
pub const eleven_more_towers: [(F32, F32); _] = [
  (-54, -26), (-54, 20), (-14, -30), (-14, 26), (-28, 12), (24, -26), (26, 26), (-36, -10),
  (58, -10), (4, 14), (-20, -14),
]
