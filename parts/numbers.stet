// The kinds of number that the other modules share.

import vectors

pub type Finite = F64 where it.is_finite()
pub type Positive = F64 where it.is_finite() and it > 0.0
pub type AtLeastOne = F64 where it.is_finite() and it >= 1.0
pub type Fraction = F64 where 0.0 <= it <= 1.0
pub type Count = Size where it >= 1

// A position or a direction in space, which is right-handed with y up.
pub type Vector = vectors.Vec3<F64>

// The largest coordinate that a shell may have. It leaves room to convert a mesh to F32 for
// drawing, and to square an area without overflow.
pub const max_coordinate = 1e30

// Whether each coordinate is a number that's no farther from 0 than `limit`.
pub spec fn is_within(point: Vector, limit: F64) -> Bool {
  point.x.abs() <= limit and point.y.abs() <= limit and point.z.abs() <= limit
}

// Returns the largest coordinate of any of the points, ignoring its sign.
pub fn largest_coordinate(points: [Vector]) -> F64 {
  claim if points.all(point => point.is_finite()) {
    every point in points { is_within(point, result) }
  }

  var largest = 0.0
  for i, point in points {
    invariant if points.all(each => each.is_finite()) {
      largest >= 0.0 and every done in points[..i] { is_within(done, largest) }
    }

    largest = max(largest, point.max_abs_component())
  }

  largest
}
