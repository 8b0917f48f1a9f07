// The surface that one step adds, before any of it is trimmed.

import ./mesh { Corners, Vertex }

// The vertices are those of the rim before the step, and then those of the rim after it. In step 0,
// the tip stands in for the rim before.
internal data Band { vertices: List<Vertex>, triangles: List<Corners> }

internal fn Band.new(back: [Vertex], front: [Vertex], is_clockwise: Bool) -> Band {
  require back.size == 1 or back.size == front.size

  var triangles = List<Corners>()
  for i in 0..front.size {
    next = (i + 1) % front.size
    (a, b) = if is_clockwise { (next, i) } else { (i, next) }
    if back.size == 1 {
      triangles.push([0, 1 + b, 1 + a])
    } else {
      triangles.push([a, b, back.size + b])
      triangles.push([a, back.size + b, back.size + a])
    }
  }

  Band { vertices: back + front, triangles }
}
