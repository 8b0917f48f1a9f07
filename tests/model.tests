// A slow, plain judge of trimming. It shares no geometry with the package: it finds what's inside
// by adding up solid angles, and it cuts nothing.

import math { pi }
import extra/space/shapes { closest_point_on_triangle }
import ../shells { Recipe, Vector, grow }
import ./helpers { area_vector, corners_of }

type Triangle = [Vector; 3]

// How many sample points were rightly kept, rightly trimmed, left inside an older turn, or lost.
pub data Verdict { kept: Int = 0, trimmed: Int = 0, intruding: Int = 0, missing: Int = 0 }

pub fn judge(recipe: Recipe, age: Size) -> Verdict {
  mesh = grow(recipe, age)
  tip = mesh.faces.filter(face => face.step == 0).map(face => corners_of(mesh, face))

  // A closed surface for each step so far. They're kept apart, since a band that's twisted against
  // the pillar can fold inside out, and would cancel another in a single sum.
  var older: List<List<Triangle>> = [tip + lid(recipe, recipe.rim_at(0))]
  var verdict = Verdict {}
  for step in 1..=age {
    (back, front) = (recipe.rim_at(step - 1), recipe.rim_at(step))
    band = untrimmed_band(recipe, back, front)
    faces = mesh.faces.filter(face => face.step == step).map(face => corners_of(mesh, face))
    margin = 1e-7 * (front.map(point => point.length()).max_by(length => length) else 0.0)

    for point in samples(faces) {
      if older.any(slab => is_inside(point, slab) and not is_on(point, slab, margin)) {
        verdict.intruding += 1
      }
    }

    for point in samples(band) {
      if is_on(point, faces, margin) {
        verdict.kept += 1
      } else if older.any(slab => is_inside(point, slab) or is_on(point, slab, margin)) {
        verdict.trimmed += 1
      } else {
        verdict.missing += 1
      }
    }

    older.push(band + lid(recipe, front) + lid(recipe, back).map(t => [t[0], t[2], t[1]]))
  }

  verdict
}

// Returns each side of the rim, in the direction that's counterclockwise from in front.
fn sides(recipe: Recipe) -> List<(Int, Int)> {
  points = recipe.opening.points
  forward = List.filled_by(points.size, i => (i, (i + 1) % points.size))
  var area = 0.0
  for (a, b) in forward { area += points[a].cross(points[b]) }
  if (area > 0.0) != recipe.growth.is_left_handed {
    forward
  } else {
    forward.map(((a, b)) => (b, a))
  }
}

fn untrimmed_band(recipe: Recipe, back: [Vector], front: [Vector]) -> List<Triangle> {
  var band = List<Triangle>()
  for (a, b) in sides(recipe) {
    band.push([back[a], back[b], front[b]])
    band.push([back[a], front[b], front[a]])
  }

  band
}

fn lid(recipe: Recipe, rim: [Vector]) -> List<Triangle> {
  sides(recipe).map(((a, b)) => [rim[0], rim[a], rim[b]])
}

// A point near each corner of each triangle, since a wrong cut seldom reaches the middle.
fn samples(triangles: [Triangle]) -> List<Vector> {
  var points = List<Vector>()
  for t in triangles {
    if area_vector(t).length() <= 1e-9 * (t[1] - t[0]).length_squared() { continue }
    for i in 0..3 {
      points.push(t[i] * 0.87 + t[(i + 1) % 3] * 0.08 + t[(i + 2) % 3] * 0.05)
    }
  }

  points
}

fn is_on(point: Vector, triangles: [Triangle], margin: F64) -> Bool {
  triangles.any(
    t => (closest_point_on_triangle(point, t[0], t[1], t[2]) - point).length() <= margin
  )
}

// A closed surface fills the whole view from inside it, and adds up to none of it from outside.
fn is_inside(point: Vector, surface: [Triangle]) -> Bool {
  var half_angle = 0.0
  for t in surface {
    (a, b, c) = (t[0] - point, t[1] - point, t[2] - point)
    (la, lb, lc) = (a.length(), b.length(), c.length())
    half_angle += a.dot(b.cross(c))
      .atan2(la * lb * lc + a.dot(b) * lc + b.dot(c) * la + c.dot(a) * lb)
  }

  half_angle.abs() > pi
}
