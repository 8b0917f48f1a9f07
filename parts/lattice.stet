// A lattice that divides space into equal tetrahedra. Its nodes are the corners and the middles of
// stacked cubes. For a given accuracy, that takes 40% fewer faces than cutting each cube in six.

import vectors { vec3 }
import ./numbers { Vector }

// The side of a cube, in walls. It's also the longest edge of a tetrahedron.
internal const spacing = 0.375

// Its coordinates count half cubes from the origin, and are all even or all odd.
internal data Node { x: Int, y: Int, z: Int }

internal fn Node.position(self) -> Vector { vec3(F64(@x), F64(@y), F64(@z)) * (spacing / 2.0) }

// Returns the corner of a cube that's nearest to the point.
internal fn Node.near(point: Vector) -> Node {
  Node { x: 2 * cubes_to(point.x), y: 2 * cubes_to(point.y), z: 2 * cubes_to(point.z) }
}

fn cubes_to(coordinate: F64) -> Int {
  (coordinate / spacing).round().to_int() else panic("a point is near the shape")
}

internal fn Node.moved(self, link: Node, times: Int = 1) -> Node {
  Node { x: @x + link.x * times, y: @y + link.y * times, z: @z + link.z * times }
}

// Each node is the first corner of a slanted cell, and these lead to that cell's eight corners.
// Taken forward and backward, all but the first also lead to the node's fourteen neighbors.
internal const links = [
  Node { x: 0, y: 0, z: 0 },
  Node { x: -1, y: 1, z: 1 },
  Node { x: 1, y: -1, z: 1 },
  Node { x: 0, y: 0, z: 2 },
  Node { x: 1, y: 1, z: -1 },
  Node { x: 0, y: 2, z: 0 },
  Node { x: 2, y: 0, z: 0 },
  Node { x: 1, y: 1, z: 1 },
]

// The corners of a cell that make each of its tetrahedra. Seen from the last corner of one, the
// other three go counterclockwise.
internal const tetrahedra = [
  [0, 1, 3, 7],
  [0, 2, 6, 7],
  [0, 4, 5, 7],
  [0, 5, 1, 7],
  [0, 3, 2, 7],
  [0, 6, 4, 7],
]

// The nodes in a box around the origin. It has this many cubes on each side of it.
internal type Lattice { x: Size, y: Size, z: Size }

// Returns one that holds each point within `extent` of the origin, with a layer of cubes to spare.
internal fn Lattice.new(extent: Vector) -> Lattice {
  Lattice { x: cubes_past(extent.x), y: cubes_past(extent.y), z: cubes_past(extent.z) }
}

fn cubes_past(length: F64) -> Size {
  1 + ((length / spacing).ceil().to_int() else panic("a shape has a finite size"))
}

internal fn Lattice.node_count(self) -> Size { (2 * @x + 1) * (2 * @y + 1) * (4 * @z + 2) }

internal fn Lattice.first_node(self) -> Node { Node { x: -2 * @x, y: -2 * @y, z: -2 * @z } }

// Numbers the nodes from 0, and returns none for one that's out of the box.
internal fn Lattice.number_of(self, node: Node) -> Size? {
  (column, row, layer) = ((node.x >> 1) + @x, (node.y >> 1) + @y, node.z + 2 * @z)
  if not (0 <= column <= 2 * @x and 0 <= row <= 2 * @y and 0 <= layer <= 4 * @z + 1) { return none }
  (layer * (2 * @y + 1) + row) * (2 * @x + 1) + column
}

// Visits the nodes in the order of their numbers.
internal fn Lattice.each_node(self, visit: fn(Node)) {
  for z in -2 * @z..=2 * @z + 1 {
    for row in -@y..=@y {
      for column in -@x..=@x {
        visit(Node { x: 2 * column + (z & 1), y: 2 * row + (z & 1), z })
      }
    }
  }
}
