// The kinds of number that the other modules share.

import vectors

pub type Finite = F64 where it.is_finite()
pub type Positive = F64 where it.is_finite() and it > 0.0
pub type AtLeastOne = F64 where it.is_finite() and it >= 1.0
pub type Fraction = F64 where 0.0 <= it <= 1.0
pub type Count = Size where it >= 1

// A position or a direction in space, which is right-handed with y up.
pub type Vector = vectors.Vec3<F64>

// The largest coordinate that a shell may have. It leaves room to convert a mesh to F32 for
// drawing, and to square an area without overflow.
pub const max_coordinate = 1e30

// Returns the largest coordinate of any of the points, ignoring its sign.
pub fn reach(points: [Vector]) -> F64 {
  var largest = 0.0
  for point in points { largest = max(largest, point.max_abs_component()) }
  largest
}
