// A shell's mesh at the size that a solid is built around, and finding the nearest point of it.

import vectors { vec3 }
import extra/space
import extra/space/bvh
import extra/space/shapes
import ./mesh { Color, Face, Mesh }
import ./numbers { Vector }
import ./triangle { Triangle, Weights }

internal type Surface {
  // It's as it was grown. The triangles are its faces, scaled and centered.
  pub readonly mesh: Mesh,
  center: Vector,
  scale: F64,
  triangles: List<Triangle>,
  tree: bvh.Tree,
}

// A point of the surface, and the number of the face that it's on.
internal data Spot { position: Vector, face: Size }

// Centers the mesh's box on the origin, and makes its longest side that long.
internal fn Surface.new(take mesh: Mesh, length: F64) -> Surface {
  claim result.mesh.faces == (old mesh).faces

  box = space.Bounds.from_points(mesh.vertices.map(vertex => vertex.position))
  (center, scale) = (box.center(), length / box.size().max_abs_component())
  points = mesh.vertices.map(vertex => (vertex.position - center) * scale)
  triangles = mesh.faces.map(face => {
    [a, b, c] = face.corners
    Triangle { a: points[a], b: points[b], c: points[c] }
  })

  tree = bvh.new(triangles.map(t => space.Bounds.from_points([t.a, t.b, t.c])))
  Surface { mesh, center, scale, triangles, tree }
}

// Moves a point of the shell as the mesh was moved.
internal fn Surface.place(self, point: Vector) -> Vector { (point - @center) * @scale }

// Returns how far it reaches from the origin along each axis.
internal fn Surface.extent(self) -> Vector { @tree.bounds().size() / 2 }

// Returns none if the surface is farther than `limit`. A small limit makes the search quicker.
internal fn Surface.nearest_within(self, point: Vector, limit: F64) -> Spot? {
  found = try @tree.nearest(point, limit, face => {
    triangle = @triangles[face]
    shapes.closest_point_on_triangle(point, triangle.a, triangle.b, triangle.c)
  })

  Spot { position: found.point, face: found.item }
}

internal fn Surface.nearest(self, point: Vector) -> Spot {
  @nearest_within(point, F64.infinity()) else panic("even a shell's tip has faces")
}

internal fn Surface.step_at(self, spot: Spot) -> Size { @mesh.faces[spot.face].step }

// A face's color blends evenly between those of its corners.
internal fn Surface.color_at(self, spot: Spot) -> Color {
  weights = weights_of(spot.position, @triangles[spot.face])
  var levels = Vector.zero()
  for i, corner in @mesh.faces[spot.face].corners {
    levels += @mesh.vertices[corner].color.levels() * weights.component(i)
  }

  Color.nearest(levels)
}

fn weights_of(point: Vector, t: Triangle) -> Weights {
  if shapes.barycentric(point, t.a, t.b, t.c) is some(weights) { return weights }

  // It's a sliver, which is no more than its edges.
  on_ab = share_along(point, t.a, t.b)
  on_bc = share_along(point, t.b, t.c)
  on_ca = share_along(point, t.c, t.a)
  [
    vec3(1.0 - on_ab, on_ab, 0.0),
    vec3(0.0, 1.0 - on_bc, on_bc),
    vec3(on_ca, 0.0, 1.0 - on_ca),
  ].min_by(weights => (t.at(weights) - point).length()) else panic("there are three")
}

// Returns the fraction of the way along an edge that's nearest to the point.
fn share_along(point: Vector, from: Vector, to: Vector) -> F64 {
  if from == to { return 0.0 }
  (shapes.closest_point_on_segment(point, from, to) - from).length() / (to - from).length()
}
