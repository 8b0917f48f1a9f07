// The closed surface around a shape, by marching tetrahedra.
//
// It has a point on each edge of the lattice that leads out of the shape, and one or two faces in
// each tetrahedron that has such an edge. Neighboring tetrahedra meet along the same lines, so it's
// closed, and each face stays in its own tetrahedron, so none cross.

import graph { UnionFind }
import ./field { Field }
import ./lattice { Node, links, tetrahedra }
import ./mesh { Corners }
import ./numbers { Vector }

// A point's height is at most this far from 0, before it's moved clear of the nodes.
internal const height_error = 0.002

// A point keeps this far from its edge's ends, so that each face has an area even in 32-bit floats.
internal const clearance = 0.005

// `outward` is the unit direction of the edge that it's on. It's in front of each face that meets
// there.
internal data Crossing { position: Vector, outward: Vector }

internal type Skin {
  pub readonly points: List<Crossing> = [],
  pub readonly triangles: List<Corners> = [],
  numbers: Map<(Node, Node), Size> = Map(),  // Where each edge's point is.
}

// The field says which edges lead out of the shape, and `height_at` says where.
internal fn Skin.new(field: Field, height_at: fn(Vector) -> F64) -> Skin {
  var skin = Skin {}
  field.lattice.each_node(first => {
    is_inside = field.holds(first)
    if links[1..].all(link => field.holds(first.moved(link)) == is_inside) { return }
    for [a, b, c, d] in tetrahedra {
      nodes = [
        first.moved(links[a]),
        first.moved(links[b]),
        first.moved(links[c]),
        first.moved(links[d]),
      ]
      skin.add_faces(field, nodes, height_at)
    }
  })

  skin
}

internal fn Skin.is_one_piece(self) -> Bool {
  var joined = UnionFind(), pieces: Int = @points.size
  for [a, b, c] in @triangles { pieces -= Int(joined.union(a, b)) + Int(joined.union(a, c)) }
  pieces == 1
}

fn Skin.add_faces(edit self, field: Field, nodes: [Node; 4], height_at: fn(Vector) -> F64) {
  (inside, [a, b, c, d]) = inside_first(field, nodes)
  match inside {
    1 => @add_face(field, [(a, b), (a, c), (a, d)], height_at)
    2 => {
      @add_face(field, [(a, c), (a, d), (b, d)], height_at)
      @add_face(field, [(a, c), (b, d), (b, c)], height_at)
    }
    3 => @add_face(field, [(a, d), (b, d), (c, d)], height_at)
    else => {}
  }
}

// Returns how many of a tetrahedron's nodes are in the shape, and all four with those first.
fn inside_first(field: Field, nodes: [Node; 4]) -> (Int, [Node; 4]) {
  var sorted = nodes, inside = 0, is_mirrored = false
  for i in 0..4 {
    if not field.holds(sorted[i]) { continue }
    sorted.swap(i, inside)
    if i != inside { is_mirrored = not is_mirrored }
    inside += 1
  }

  // Each swap turned it inside out. One more turns it back, if both nodes are on the same side.
  if is_mirrored {
    if inside >= 2 { sorted.swap(0, 1) } else { sorted.swap(2, 3) }
  }

  (inside, sorted)
}

// Each edge goes from a node in the shape to one outside it.
fn Skin.add_face(edit self, field: Field, edges: [(Node, Node); 3], height_at: fn(Vector) -> F64) {
  var corners: Corners = [0; 3]
  for i, edge in edges {
    corners[i] = @numbers.get_or_insert(edge, @points.size)
    if corners[i] == @points.size { @points.push(crossing(field, edge.0, edge.1, height_at)) }
  }

  @triangles.push(corners)
}

// Finds where the height is 0, by false position. The first guess is nearly always good enough.
fn crossing(field: Field, inner: Node, outer: Node, height_at: fn(Vector) -> F64) -> Crossing {
  (start, edge) = (inner.position(), outer.position() - inner.position())
  length = edge.length()
  outward = edge / length
  var low = 0.0, depth = -field.height_of(inner), high = length, height = field.height_of(outer)
  loop {
    along = low + (high - low) * depth / (depth + height)
    error = height_at(start + outward * along)
    if error.abs() <= height_error or high - low <= height_error {
      return Crossing {
        position: start + outward * along.clamp(clearance, length - clearance),
        outward,
      }
    }

    if error < 0.0 { (low, depth) = (along, -error) } else { (high, height) = (along, error) }
  }
}
