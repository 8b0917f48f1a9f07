// Triangles in space, and cutting one where others pass through it.

import vectors { vec3 }
import extra/space
import ./numbers { Vector }

internal data Triangle { a: Vector, b: Vector, c: Vector }

// A point of a triangle, as the shares of its three corners. They add up to 1.
internal type Weights = Vector

// A convex part of a triangle. Its corners go around the same way as the triangle's.
internal type Piece = List<Weights>

internal type Box = space.Bounds<F64>

internal data Plane { point: Vector, normal: Vector }

internal fn Plane.height_of(self, point: Vector) -> F64 { (point - @point).dot(@normal) }

internal fn whole_piece() -> Piece {
  [vec3(1.0, 0.0, 0.0), vec3(0.0, 1.0, 0.0), vec3(0.0, 0.0, 1.0)]
}

internal fn middle_of(piece: [Weights]) -> Weights {
  var total = Vector.zero()
  for corner in piece { total += corner }
  total / F64(piece.size)
}

internal fn Triangle.at(self, weights: Weights) -> Vector {
  @a * weights.x + @b * weights.y + @c * weights.z
}

internal fn Triangle.box(self) -> Box { Box.from_points([@a, @b, @c]) }

// Returns none if the triangle is no wider than `tolerance`, since it then has no surface to speak
// of.
internal fn Triangle.plane(self, tolerance: F64) -> Plane? {
  area = (@b - @a).cross(@c - @a)
  longest =
    max((@b - @a).length_squared(), max((@c - @b).length_squared(), (@a - @c).length_squared()))
  if area.length_squared() <= longest * tolerance * tolerance { return none }
  Plane { point: @a, normal: try area.normalize() }
}

// Splits each piece of this triangle that `blade` passes through or ends on. The cut runs right
// across the piece, so that both halves are convex. Points within `tolerance` of a plane are on it.
internal fn Triangle.cut(
  self,
  plane: Plane,
  blade: Triangle,
  tolerance: F64,
  edit pieces: List<Piece>,
) {
  blade_heights = blade.heights_over(plane)
  if is_to_one_side(blade_heights, tolerance) { return }
  blade_plane = blade.plane(tolerance) else return
  heights = @heights_over(blade_plane)
  if is_to_one_side(heights, tolerance) { return }

  // The planes meet in a line, and the blade covers a stretch of it.
  line = Plane { point: @a, normal: plane.normal.cross(blade_plane.normal).normalize() else return }
  stretch = stretch_on_line(whole_piece(), blade_heights, blade.heights_over(line), tolerance)
  along = @heights_over(line)

  for i in 0..pieces.size {
    if not straddles(pieces[i], heights, tolerance) { continue }
    chord = stretch_on_line(pieces[i], heights, along, tolerance)
    if min(chord.high, stretch.high) - max(chord.low, stretch.low) <= tolerance { continue }
    below = part_above(pieces[i], -heights, tolerance)
    pieces[i] = part_above(pieces[i], heights, tolerance)
    pieces.push(below)
  }
}

// Returns the parts of a piece of this triangle on each side of a plane, if it has both.
internal fn Triangle.split(self, piece: Piece, plane: Plane, tolerance: F64) -> [Piece; 2]? {
  heights = @heights_over(plane)
  if not straddles(piece, heights, tolerance) { return none }
  [part_above(piece, heights, tolerance), part_above(piece, -heights, tolerance)]
}

internal fn Triangle.is_flat_in(self, plane: Plane, tolerance: F64) -> Bool {
  @heights_over(plane).max_abs_component() <= tolerance
}

// Returns what's left of a piece of this triangle around `cover`, which lies in the same plane.
internal fn Triangle.uncovered(self, piece: Piece, cover: Triangle, tolerance: F64) -> List<Piece> {
  plane = cover.plane(tolerance) else return [piece]
  var beside = List<Piece>(), under = piece
  for (from, to) in [(cover.a, cover.b), (cover.b, cover.c), (cover.c, cover.a)] {
    outward = (to - from).cross(plane.normal).normalize() else panic("the cover has an area")
    heights = @heights_over(Plane { point: from, normal: outward })
    if under.all(corner => corner.dot(heights) >= -tolerance) { return [piece] }
    if straddles(under, heights, tolerance) {
      beside.push(part_above(under, heights, tolerance))
      under = part_above(under, -heights, tolerance)
    }
  }

  beside
}

// Returns 1 or -1, by which way the triangle faces, if it's straight above the point, and
// otherwise 0. A point that's under an edge counts for exactly one of the triangles that share it.
internal fn Triangle.crossing_above(self, point: Vector) -> Int {
  winding =
    edge_crossing(@a, @b, point) + edge_crossing(@b, @c, point) + edge_crossing(@c, @a, point)
  if winding == 0 or point.y < min(@a.y, min(@b.y, @c.y)) { return winding }
  if (@b - @a).cross(@c - @a).dot(@a - point) * F64(winding) > 0.0 { winding } else { 0 }
}

// Seen from above, counts whether the edge passes the point on its +x side, and in which direction.
fn edge_crossing(from: Vector, to: Vector, point: Vector) -> Int {
  // Both triangles that share the edge do the same arithmetic, so they round alike.
  (low, high, direction) = if from.z < to.z { (from, to, -1) } else { (to, from, 1) }
  passes = low.z <= point.z < high.z and (high - low).xz().cross((point - low).xz()) > 0.0
  if passes { direction } else { 0 }
}

// The height of any point of the triangle is the dot product of this with its weights.
fn Triangle.heights_over(self, plane: Plane) -> Vector {
  vec3(plane.height_of(@a), plane.height_of(@b), plane.height_of(@c))
}

fn is_to_one_side(heights: Vector, tolerance: F64) -> Bool {
  min(heights.x, min(heights.y, heights.z)) > tolerance
    or max(heights.x, max(heights.y, heights.z)) < -tolerance
}

fn straddles(piece: [Weights], heights: Vector, tolerance: F64) -> Bool {
  piece.any(corner => corner.dot(heights) > tolerance)
    and piece.any(corner => corner.dot(heights) < -tolerance)
}

// Returns where an edge goes from one side of a plane to the other.
fn crossing(from: Weights, to: Weights, heights: Vector, tolerance: F64) -> Weights? {
  (start, end) = (from.dot(heights), to.dot(heights))
  if min(start, end) >= -tolerance or max(start, end) <= tolerance { return none }
  from.mix(to, start / (start - end))
}

fn part_above(piece: [Weights], heights: Vector, tolerance: F64) -> Piece {
  var part: Piece = []
  for i, corner in piece {
    if corner.dot(heights) >= -tolerance { part.push(corner) }
    if crossing(corner, piece[(i + 1) % piece.size], heights, tolerance) is some(point) {
      part.push(point)
    }
  }

  part
}

data Stretch { low: F64 = F64.infinity(), high: F64 = -F64.infinity() }

fn Stretch.include(edit self, position: F64) {
  (@low, @high) = (min(@low, position), max(@high, position))
}

// Returns the range of `along` over the points of the piece whose height is 0.
fn stretch_on_line(piece: [Weights], heights: Vector, along: Vector, tolerance: F64) -> Stretch {
  var stretch = Stretch {}
  for i, corner in piece {
    if corner.dot(heights).abs() <= tolerance { stretch.include(corner.dot(along)) }
    if crossing(corner, piece[(i + 1) % piece.size], heights, tolerance) is some(point) {
      stretch.include(point.dot(along))
    }
  }

  stretch
}
