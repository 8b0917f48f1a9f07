// Which nodes of a lattice are in a shape, once its sealed pockets are filled.
//
// A shape is given by a function, which returns how high a point is above the shape's skin. That's
// negative inside the shape.

import ./lattice { Lattice, Node, links }
import ./numbers { Vector }

// The height of a node that can't be reached from outside, and so counts as in the shape.
const buried = -F32.infinity()

internal type Field { pub readonly lattice: Lattice, heights: List<F32> }

// The shape is within `extent` of the origin.
internal fn Field.new(extent: Vector, height_at: fn(Vector) -> F64) -> Field {
  flood(Lattice(extent), node => height_at(node.position()))
}

// Returns the part of this shape that's also in another one. A pocket that was filled stays filled
// where it's cut open.
internal fn Field.intersection(self, other_height_at: fn(Vector) -> F64) -> Field {
  flood(@lattice, node => {
    height = @height_of(node)
    if height >= 0.0 { return height }
    other = other_height_at(node.position())
    if other >= 0.0 or height == buried { other } else { height }
  })
}

// Floods the space around a shape. The flood goes from node to node, and stops at each one that's
// in the shape, so it never gets into a sealed pocket.
fn flood(lattice: Lattice, height_of: fn(Node) -> F64) -> Field {
  var heights = List.filled(lattice.node_count(), buried), front = Deque<Node>()
  front.push_back(lattice.first_node())
  while front.pop_front() is some(node) {
    for link in links[1..] {
      for next in [node.moved(link), node.moved(link, -1)] {
        number = lattice.number_of(next) else continue
        if heights[number] != buried { continue }
        heights[number] = F32(height_of(next))
        if heights[number] >= 0.0 { front.push_back(next) }
      }
    }
  }

  Field { lattice, heights }
}

internal fn Field.holds(self, node: Node) -> Bool {
  @lattice.number_of(node) is some(number) and @heights[number] < 0.0
}

// A node's height is known if it's outside the shape, or has a neighbor that is.
internal fn Field.height_of(self, node: Node) -> F64 {
  @heights[@lattice.number_of(node) else panic("the lattice has a layer to spare")]
}
