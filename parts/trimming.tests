import math { tau }
import vectors { Vec2, vec2, vec3 }

fn square_tube(slabs: Int = 40) -> Interior {
  tube([vec2(0.0, 0.0), vec2(2.0, 0.0), vec2(2.0, 2.0), vec2(0.0, 2.0)], slabs: slabs)
}

// A straight tube along z, from 0 to 40, which is then turned about the vertical.
fn tube(rim: [Vec2<F64>], degrees: F64 = 0.0, slabs: Int = 40) -> Interior {
  var interior = Interior()
  for step in 0..slabs {
    (back, front) = (F64(40 * step) / F64(slabs), F64(40 * (step + 1)) / F64(slabs))
    var panels = List<Triangle>()
    for i, from in rim {
      to = rim[(i + 1) % rim.size]
      (a, b) = (Vector.of(from, back), Vector.of(to, front))
      panels.push(Triangle { a, b: Vector.of(to, back), c: b })
      panels.push(Triangle { a, b, c: Vector.of(from, front) })
    }

    panels = panels.map(panel => panel.turned(degrees))
    interior.add_slab(plane_at(back, degrees), plane_at(front, degrees), panels)
  }

  interior
}

fn plane_at(z: F64, degrees: F64) -> Plane {
  normal = turned(vec3(0.0, 0.0, 1.0), degrees)
  Plane { point: normal * z, normal }
}

fn turned(point: Vector, degrees: F64) -> Vector {
  level = point.xz().rotate(vec2(degrees.to_radians().cos(), degrees.to_radians().sin()))
  vec3(level.x, point.y, level.y)
}

fn Triangle.turned(self, degrees: F64) -> Triangle {
  Triangle { a: turned(@a, degrees), b: turned(@b, degrees), c: turned(@c, degrees) }
}

fn left_of(interior: Interior, triangle: Triangle) -> Trimmed {
  trim(interior, [triangle], [triangle.a, triangle.b, triangle.c], 1e-9)[0]
}

fn area_left(interior: Interior, triangle: Triangle) -> F64 {
  :pieces(pieces) =
    left_of(interior, triangle) else return area_of([triangle.a, triangle.b, triangle.c])
  var area = 0.0
  for piece in pieces { area += area_of(piece.map(weights => triangle.at(weights))) }
  area
}

fn area_of(outline: [Vector]) -> F64 {
  var area = 0.0
  for i in 2..outline.size {
    area += (outline[i - 1] - outline[0]).cross(outline[i] - outline[0]).length() / 2.0
  }

  area
}

// Returns the part of a convex outline where `depth` isn't negative.
fn clipped(outline: [Vector], depth: fn(Vector) -> F64) -> List<Vector> {
  var part = List<Vector>()
  for i, from in outline {
    to = outline[(i + 1) % outline.size]
    (start, end) = (depth(from), depth(to))
    if start >= 0.0 { part.push(from) }
    if start * end < 0.0 { part.push(from + (to - from) * start / (start - end)) }
  }

  part
}

type Across = Int where -1 <= it <= 3
type Along = Int where 0 <= it <= 80
type Spot = (Across, Across, Along)

fn point_at(spot: Spot) -> Vector { vec3(F64(spot.0), F64(spot.1), F64(spot.2) / 2.0) }

// The corners are on a grid, so that they often land right on the tube's panels and edges.
test "a triangle loses exactly the area that's in or on the solid" (a: Spot, b: Spot, c: Spot) {
  triangle = Triangle { a: point_at(a), b: point_at(b), c: point_at(c) }
  whole = [triangle.a, triangle.b, triangle.c]
  between_sides = clipped(clipped(whole, point => point.x), point => 2.0 - point.x)
  inside = clipped(clipped(between_sides, point => point.y), point => 2.0 - point.y)
  for slabs in [40, 5 * crowd] {
    expect area_left(square_tube(slabs), triangle).is_near(area_of(whole) - area_of(inside), 1e-6)
  }
}

test "a triangle that's buried among many slabs but for one corner keeps that corner" {
  corners = [vec3(0.5, 1.0, 1.0), vec3(1.5, 1.0, 39.0), vec3(1.0, 1.0, 20.0)]
  tip = each(0..3)
  (a, b, c) = (corners[tip], corners[(tip + 1) % 3], corners[(tip + 2) % 3])
  fine = square_tube(9 * crowd)
  expect left_of(fine, Triangle { a: vec3(a.x, 1.99, a.z), b, c }) == :pieces([])

  poking = Triangle { a: vec3(a.x, 2.01, a.z), b, c }
  expect area_left(fine, poking).is_near(area_of([poking.a, b, c]) / 101.0.powi(2), 1e-9)
}

test "a triangle loses exactly the area that's on a fin" (a: Spot, b: Spot, c: Spot) {
  fin = tube([vec2(0.0, 0.0), vec2(0.0, 1.0), vec2(0.0, 2.0)])
  flat = [a, b, c].map(spot => point_at((0, spot.1, spot.2)))
  hidden = clipped(clipped(flat, point => point.y), point => 2.0 - point.y)
  left = area_left(fin, Triangle { a: flat[0], b: flat[1], c: flat[2] })
  expect left.is_near(area_of(flat) - area_of(hidden), 1e-6)
}

type Degrees = Int where 0 <= it < 360

// Each triangle's middle is in the plane of a rim, and often on a panel or under an edge as well.
// Once the tube is turned, those are all left to rounding.
test "a triangle loses the same area whichever way the solid heads" (degrees: Degrees) {
  corners = [(1, 0), (4, 0), (3, 1), (1, 1), (1, 3), (5, 3), (2, 4), (0, 4)]
  rim = corners.map(((x, y)) => vec2(F64(x), F64(y)))
  (straight, slanted) = (tube(rim), tube(rim, F64(degrees)))
  along = vec3(0.0, 0.0, 0.3)
  for across in [vec3(0.1, 0.0, 0.0), vec3(0.0, 0.1, 0.0), vec3(0.1, -0.1, 0.0)] {
    for i in 0..11 * 9 * 4 {
      middle = vec3(F64(i % 11) / 2.0, F64(i / 11 % 9) / 2.0, F64(1 + i / (11 * 9)))
      triangle = Triangle {
        a: middle + across * 2,
        b: middle - across + along,
        c: middle - across - along,
      }

      left = area_left(slanted, triangle.turned(F64(degrees)))
      expect left.is_near(area_left(straight, triangle), 1e-6)
    }
  }
}

test "a triangle is cut by every panel of a slab that it crosses" {
  // It slices right across a round tube, and loses that tube's whole section.
  rim = List.filled_by(40, i => vec2((tau * F64(i) / 40.0).cos(), (tau * F64(i) / 40.0).sin()))
  triangle = Triangle { a: vec3(-4.0, -2.0, 0.5), b: vec3(4.0, -2.0, 0.5), c: vec3(0.0, 4.0, 0.5) }
  section = area_of(rim.map(point => Vector.of(point, 0.5)))
  expect area_left(tube(rim), triangle).is_near(24.0 - section, 1e-6)
}

test "a triangle that's on the surface, to within rounding, goes whichever way it faces" {
  y = each(0.0, 2.0) + each(-1e-12, 0.0, 1e-12)
  (b, c) = (vec3(1.5, y, 3.0), vec3(1.0, y, 20.0))
  triangle = Triangle { a: vec3(0.5, y, 3.0), b, c }
  expect left_of(square_tube(), each(triangle, Triangle { ..triangle, b: c, c: b })) == :pieces([])
}

test "a triangle that only grazes the solid stays in one piece" {
  // It slants across one of the tube's edges.
  triangle = Triangle { a: vec3(1.0, 3.0, 5.0), b: vec3(3.0, 1.0, 5.0), c: vec3(3.0, 1.0, 9.0) }
  expect left_of(square_tube(), triangle) == :whole
}

test "a triangle with no area is dropped" {
  triangle = Triangle { a: vec3(5.0, 0.0, 1.0), b: vec3(5.0, 1.0, 1.0), c: vec3(5.0, 3.0, 1.0) }
  expect left_of(square_tube(), triangle) == :pieces([])
}
