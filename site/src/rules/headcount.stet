// How many grazers there are, which never changes.

pub const herd_count = 5
pub const herd_size = 9
pub const population = herd_count * herd_size
