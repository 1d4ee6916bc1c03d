// The brief has a caller and three looms, so that's how many friends a workshop holds.
pub const loom_count = 3
pub const max_members = loom_count + 1

pub type LoomIndex = Int where 0 <= it < loom_count

// This keeps the first screen's list, and the work of making it, small.
pub const max_workshops_each = 20
