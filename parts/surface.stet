// A shell's mesh at the size that a solid is built around, and finding the nearest point of it.

import vectors { vec3 }
import extra/space
import extra/space/shapes
import ./mesh { Color, Mesh }
import ./numbers { Vector }
import ./triangle { Triangle, Weights }
import ./triangle_tree { Spot, TriangleTree }

internal type Surface {
  // It's as it was grown. The tree has its faces, scaled and centered.
  pub readonly mesh: Mesh,
  center: Vector,
  scale: F64,
  tree: TriangleTree,
}

// Centers the mesh's box on the origin, and makes its longest side that long.
internal fn Surface.new(take mesh: Mesh, length: F64) -> Surface {
  claim result.mesh.faces == (old mesh).faces

  box = space.Bounds.from_points(mesh.vertices.map(vertex => vertex.position))
  (center, scale) = (box.center(), length / box.size().max_abs_component())
  points = mesh.vertices.map(vertex => (vertex.position - center) * scale)
  triangles = mesh.faces.map(face => {
    [a, b, c] = face.corners
    Triangle { a: points[a], b: points[b], c: points[c] }
  })

  Surface { mesh, center, scale, tree: TriangleTree(triangles) }
}

// Moves a point of the shell as the mesh was moved.
internal fn Surface.place(self, point: Vector) -> Vector { (point - @center) * @scale }

// Returns how far it reaches from the origin along each axis.
internal fn Surface.extent(self) -> Vector { @tree.box().size() / 2 }

// Returns none if the surface is farther than `limit`.
internal fn Surface.nearest_within(self, point: Vector, limit: F64) -> Spot? {
  @tree.nearest_within(point, limit)
}

internal fn Surface.nearest(self, point: Vector) -> Spot {
  @nearest_within(point, F64.infinity()) else panic("even a shell's tip has faces")
}

internal fn Surface.step_at(self, spot: Spot) -> Size { @mesh.faces[spot.face].step }

// A face's color blends evenly between those of its corners.
internal fn Surface.color_at(self, spot: Spot) -> Color {
  weights = weights_of(spot.position, @tree.triangles[spot.face])
  var levels = Vector.zero()
  for i, corner in @mesh.faces[spot.face].corners {
    levels += @mesh.vertices[corner].color.levels() * weights.component(i)
  }

  Color.nearest(levels)
}

fn weights_of(point: Vector, t: Triangle) -> Weights {
  if shapes.barycentric(point, t.a, t.b, t.c) is some(weights) { return weights }

  // It's a sliver, which is no more than its edges.
  on_ab = share_along(point, t.a, t.b)
  on_bc = share_along(point, t.b, t.c)
  on_ca = share_along(point, t.c, t.a)
  [
    vec3(1.0 - on_ab, on_ab, 0.0),
    vec3(0.0, 1.0 - on_bc, on_bc),
    vec3(on_ca, 0.0, 1.0 - on_ca),
  ].min_by(weights => (t.at(weights) - point).length()) else panic("there are three")
}

// Returns the fraction of the way along an edge that's nearest to the point.
fn share_along(point: Vector, from: Vector, to: Vector) -> F64 {
  if from == to { return 0.0 }
  (shapes.closest_point_on_segment(point, from, to) - from).length() / (to - from).length()
}
