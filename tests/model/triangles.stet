// The triangles of a mesh and of an untrimmed band, for the models to compare.

import shells { Face, Mesh, Recipe, Vector }
import extra/space/shapes { closest_point_on_triangle }
import ./rims { runs_counterclockwise }

pub type Triangle = [Vector; 3]

pub fn corners_of(mesh: Mesh, face: Face) -> Triangle {
  [a, b, c] = face.corners
  [mesh.vertices[a].position, mesh.vertices[b].position, mesh.vertices[c].position]
}

// It's as long as the triangle's area, and points out of its counterclockwise side.
pub fn area_vector(corners: Triangle) -> Vector {
  (corners[1] - corners[0]).cross(corners[2] - corners[0]) / 2
}

// Returns its corners, the middles of its edges, and its own middle.
pub fn samples_of(t: Triangle) -> [Vector; 7] {
  middle = (t[0] + t[1] + t[2]) / 3
  [t[0], t[1], t[2], t[0].mix(t[1], 0.5), t[1].mix(t[2], 0.5), t[2].mix(t[0], 0.5), middle]
}

pub fn distance_to(point: Vector, t: Triangle) -> F64 {
  (closest_point_on_triangle(point, t[0], t[1], t[2]) - point).length()
}

// Returns half the solid angle that a triangle fills. It's positive from behind the triangle.
pub fn half_angle_of(t: Triangle, point: Vector) -> F64 {
  (a, b, c) = (t[0] - point, t[1] - point, t[2] - point)
  (la, lb, lc) = (a.length(), b.length(), c.length())
  a.dot(b.cross(c)).atan2(la * lb * lc + a.dot(b) * lc + b.dot(c) * la + c.dot(a) * lb)
}

// Returns how close to a surface counts as on it, near this rim.
pub fn margin_at(rim: [Vector]) -> F64 {
  1e-7 * (rim.map(point => point.length()).max_by(length => length) else 0.0)
}

// Returns each side of the rim, in the direction that's counterclockwise from in front.
pub fn sides(recipe: Recipe) -> List<(Int, Int)> {
  count = recipe.opening.points.size
  forward = List.filled_by(count, i => (i, (i + 1) % count))
  if runs_counterclockwise(recipe) { forward } else { forward.map(((a, b)) => (b, a)) }
}

// Joins two rims, whose points may be positions or whole vertices.
pub fn untrimmed_band<T: Plain>(recipe: Recipe, back: [T], front: [T]) -> List<[T; 3]> {
  var band = List<[T; 3]>()
  for (a, b) in sides(recipe) {
    // A mirror turns each side around, so the fold starts from its other end.
    if recipe.growth.is_left_handed {
      band.push([back[a], back[b], front[a]])
      band.push([back[b], front[b], front[a]])
    } else {
      band.push([back[a], back[b], front[b]])
      band.push([back[a], front[b], front[a]])
    }
  }

  band
}

// Joins a point behind a rim to each of the rim's sides.
pub fn cone<T: Plain>(recipe: Recipe, tip: T, rim: [T]) -> List<[T; 3]> {
  sides(recipe).map(((a, b)) => [tip, rim[b], rim[a]])
}
