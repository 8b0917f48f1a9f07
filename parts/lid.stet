// The flat piece that closes a shell's opening.

import extra/space
import extra/space/shapes
import ./numbers { Vector }
import ./triangle { Plane }

// It's all that the rim goes around. The rim needn't be convex, and spines can make it cross
// itself.
internal type Lid { rim: List<Vector>, plane: Plane, box: space.Bounds<F64> }

// The rim stands upright, and `forward` is the level direction that it faces.
internal fn Lid.new(take rim: List<Vector>, forward: Vector) -> Lid {
  Lid { plane: Plane { point: rim[0], normal: forward }, box: space.Bounds.from_points(rim), rim }
}

// Returns how far it reaches from the origin along each axis.
internal fn Lid.extent(self) -> Vector { @box.high.max(-@box.low) }

// Returns none unless some of the lid is nearer than `limit`.
internal fn Lid.nearest_within(self, point: Vector, limit: F64) -> Vector? {
  height = @plane.height_of(point)
  if height.abs() >= limit or not @box.expand(limit).contains_point(point) { return none }
  if @winding_around(point) != 0 { return point - @plane.normal * height }

  var nearest: Vector? = none, least = limit * limit
  for i, from in @rim {
    on_side = shapes.closest_point_on_segment(point, from, @rim[(i + 1) % @rim.size])
    squared = (on_side - point).length_squared()
    if squared < least { (nearest, least) = (on_side, squared) }
  }

  nearest
}

// Counts how many times the rim goes around the point, as seen from straight in front.
fn Lid.winding_around(self, point: Vector) -> Int {
  var winding = 0
  for i, from in @rim {
    to = @rim[(i + 1) % @rim.size]
    (low, high, direction) = if from.y < to.y { (from, to, 1) } else { (to, from, -1) }
    if low.y <= point.y < high.y and (high - low).cross(point - low).dot(@plane.normal) > 0.0 {
      winding += direction
    }
  }

  winding
}
