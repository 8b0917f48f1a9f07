fn corners_of(tetrahedron: [Int; 4]) -> List<Vector> {
  tetrahedron.map(corner => links[corner].position())
}

test "a cell's six tetrahedra are right-handed, and each has a twelfth of a cube" {
  [a, b, c, d] = corners_of(tetrahedra[each(0..6)]) else panic("it has four corners")
  expect (b - a).cross(c - a).dot(d - a) / 6.0 == spacing.powi(3) / 12.0
}

test "a tetrahedron's edges are links, and none is longer than the spacing" {
  corners = tetrahedra[each(0..6)]
  edge = links[corners[each(0..4)]].moved(links[corners[each(0..4)]], -1)
  expect links.has(edge) or links.has(links[0].moved(edge, -1))
  expect edge.position().length() <= spacing
}

test "a lattice numbers just the nodes that it visits, in order" {
  lattice = Lattice(vec3(0.0, 0.4, 1.0))
  var nodes = List<Node>()
  lattice.each_node(node => nodes.push(node))
  expect nodes.size == lattice.node_count() and nodes[0] == lattice.first_node()
  for node in nodes {
    for link in links {
      for next in [node.moved(link), node.moved(link, -1)] {
        expect lattice.number_of(next) == nodes.find(next)
      }
    }
  }
}

test "the corner that's near a point is at most half a cube from it" {
  point = vec3(each(-0.19, 0.18, 7.0), each(-5.0, 0.0), each(0.57, -0.56))
  expect (Node.near(point).position() - point).max_abs_component() <= spacing / 2.0
}
