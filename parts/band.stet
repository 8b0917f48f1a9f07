// The surface that one step adds, before any of it is trimmed.

import vectors { vec3 }
import ./mesh { Color, Corners, Vertex }
import ./numbers { Vector }
import ./triangle { Triangle, Weights }

// The vertices are those of the rim before the step, and then those of the rim after it. In step 0,
// the tip stands in for the rim before. The footprint is a few points whose hull, seen from above,
// holds the band.
internal data Band { vertices: List<Vertex>, triangles: List<Corners>, footprint: List<Vector> }

// `is_clockwise` is the way that the opening was drawn.
internal fn Band.new(
  back: [Vertex],
  front: [Vertex],
  is_clockwise: Bool,
  is_left_handed: Bool = false,
) -> Band {
  require back.size == 1 or back.size == front.size

  var triangles = List<Corners>()
  for i in 0..front.size {
    next = (i + 1) % front.size
    (a, b) = if is_clockwise { (next, i) } else { (i, next) }
    if back.size == 1 {
      triangles.push([0, 1 + b, 1 + a])
    } else {
      triangles.push([a, b, back.size + b])
      triangles.push([a, back.size + b, back.size + a])
    }
  }

  // A mirror image folds along the same diagonals, but its corners go around the other way.
  if is_left_handed {
    for edit corners in triangles { corners.swap(1, 2) }
  }

  Band { vertices: back + front, triangles, footprint: extremes(back) + extremes(front) }
}

// A panel is one of the band's triangles, as it lies in space.
internal fn Band.panels(self) -> List<Triangle> { @triangles.map(corners => @panel(corners)) }

// Returns a vertex for a point where a triangle was cut, which looks as the triangle did there.
internal fn Band.vertex_within(self, corners: Corners, weights: Weights) -> Vertex {
  (a, b, c) = (@vertices[corners[0]], @vertices[corners[1]], @vertices[corners[2]])
  normal = a.normal * weights.x + b.normal * weights.y + c.normal * weights.z
  color = a.color.levels() * weights.x + b.color.levels() * weights.y + c.color.levels() * weights.z
  Vertex {
    position: @panel(corners).at(weights),
    normal: normal.normalize() else a.normal,  // Opposite normals can cancel out.
    color: Color.nearest(color),
  }
}

fn Band.panel(self, corners: Corners) -> Triangle {
  [a, b, c] = corners
  Triangle { a: @vertices[a].position, b: @vertices[b].position, c: @vertices[c].position }
}

// Seen from above a rim is a straight line, so its two ends are among these points.
fn extremes(rim: [Vertex]) -> List<Vector> {
  [vec3(1.0, 0.0, 0.0), vec3(-1.0, 0.0, 0.0), vec3(0.0, 0.0, 1.0), vec3(0.0, 0.0, -1.0)].filter_map(
    direction => {
      rim.max_by(vertex => vertex.position.dot(direction))?.position
    }
  )
}
