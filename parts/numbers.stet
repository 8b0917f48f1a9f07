// The kinds of number that a recipe is made of. None of them admits a NaN or an infinity.

pub type Finite = F64 where it.is_finite()
pub type Positive = F64 where it.is_finite() and it > 0.0

// The largest coordinate that a shell may have. It leaves room to convert a mesh to F32 for
// drawing, and to square an area without overflow.
pub const max_coordinate = 1e30
