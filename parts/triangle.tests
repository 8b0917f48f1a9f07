// It lies level at y = 0, faces up, and has an area of 8.
const floor = Triangle { a: vec3(0.0, 0.0, 0.0), b: vec3(0.0, 0.0, 4.0), c: vec3(4.0, 0.0, 0.0) }

// An upright blade in the plane x = 1, which reaches from `bottom` upward.
fn blade_at(z: F64, bottom: F64) -> Triangle {
  Triangle { a: vec3(1.0, bottom, z), b: vec3(1.0, bottom, z + 1.0), c: vec3(1.0, 5.0, z) }
}

fn areas_after(blades: [Triangle]) -> List<F64> {
  plane = floor.plane(1e-9) else panic("the floor is wide")
  var pieces: List<Piece> = [whole_piece()]
  for blade in blades { floor.cut(plane, blade, 1e-9, edit pieces) }
  pieces.map(piece => {
    corners = piece.map(weights => floor.at(weights))
    var area = 0.0
    for i in 2..corners.size {
      area += (corners[i - 1] - corners[0]).cross(corners[i] - corners[0]).y / 2.0
    }

    area.round_to(9)
  })
}

test "a blade that passes through a triangle or stands on it cuts right across" {
  expect areas_after([blade_at(1.0, each(-1.0, 0.0))]).sorted_by(area => area) == [3.5, 4.5]
}

test "a blade that's above the triangle, beside it or flat on it cuts nothing" {
  expect areas_after([each(blade_at(1.0, 0.1), blade_at(3.5, -1.0), floor)]) == [8.0]
}

test "a second blade cuts only the piece that it's in" {
  across = Triangle { a: vec3(2.0, -1.0, 1.0), b: vec3(2.5, -1.0, 1.0), c: vec3(2.0, 1.0, 1.0) }
  expect areas_after([blade_at(1.0, -1.0), across]).sorted_by(area => area) == [2.0, 2.5, 3.5]
}

type Coordinate = Int where -2 <= it <= 5
type Spot = (Coordinate, Coordinate, Coordinate)

fn point_at(spot: Spot) -> Vector { vec3(F64(spot.0), F64(spot.1), F64(spot.2)) }

test "cutting loses no area, and turns no piece over" (blades: List<(Spot, Spot, Spot)>) {
  areas = areas_after(blades.map(((a, b, c)) => Triangle {
    a: point_at(a),
    b: point_at(b),
    c: point_at(c),
  }))

  var total = 0.0
  for area in areas { total += area }
  expect total.is_near(8.0, 1e-6) and areas.all(area => area >= 0.0)
}

test "a triangle is above only the points that are under it" {
  slope = Triangle { ..floor, a: vec3(0.0, 4.0, 0.0) }
  expect slope.crossing_above(vec3(1.0, 1.9, 1.0)) == 1
  expect Triangle { ..slope, b: slope.c, c: slope.b }.crossing_above(vec3(1.0, 1.9, 1.0)) == -1
  expect slope.crossing_above(each(vec3(1.0, 2.1, 1.0), vec3(3.0, -1.0, 3.0))) == 0
}

test "a point under a shared edge counts once" {
  other = Triangle { a: vec3(4.0, 0.0, 4.0), b: floor.c, c: floor.b }
  point = vec3(1.0, -1.0, 3.0)
  expect floor.crossing_above(point) + other.crossing_above(point) == 1
}

test "a point under a shared corner, or level with one, counts once" {
  ring = [(2, 0, 0), (0, 0, -2), (-2, 0, 0), (0, 0, 2)].map(spot => point_at(spot))
  fan = List.filled_by(4, i => Triangle { a: Vector.zero(), b: ring[i], c: ring[(i + 1) % 4] })
  point = vec3(each(-0.5, 0.0, 0.5), -1.0, each(-0.5, 0.0, 0.5))
  expect fan.map(triangle => triangle.crossing_above(point)).sorted() == [0, 0, 0, 1]
}

expect Triangle { ..floor, c: vec3(1e-12, 0.0, 2.0) }.plane(1e-9) is none
