// How large the picture is, in the map's units. It's a square round the map's center, though a
// line-up can run on below it.
pub const size = 1000.0
pub const half: F64 = size / 2.0
