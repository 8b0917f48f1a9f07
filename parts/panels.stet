// The panels of one slab, which are the triangles of its untrimmed band, and finding those that a
// newer triangle may meet.

import vectors { vec3 }
import extra/space/bvh
import ./numbers { Vector }
import ./strip { Strip }
import ./triangle { Box, Triangle }

internal type Panels { pub readonly triangles: List<Triangle>, pub readonly box: Box, index: Index }

// The order in which panels are found decides how a face is cut up, and so the last digits of a
// solid. So that it's the same either way, a strip comes with each panel's place in a tree's order.
type Index = tree(bvh.Tree) | strip(Strip, List<Size>)

// A tree is quicker than a strip, until a panel's box overlaps this many others on average.
const most_overlaps = 48

// That's judged by one panel in this many.
const stride = 256

// The triangles are in order around the rim.
internal fn Panels.new(take triangles: List<Triangle>) -> Panels {
  tree = bvh.new(triangles.map(triangle => triangle.box()))
  box = tree.bounds()
  if not is_tangled(triangles, tree) { return Panels { triangles, box, index: :tree(tree) } }

  var order = List<Int>(), ranks = List<Size>.filled(triangles.size, 0)
  tree.query_box(box, edit order)
  for rank, panel in order { ranks[panel] = rank }
  Panels { index: :strip(Strip(triangles, 0, triangles.size), ranks), triangles, box }
}

// Fills `found` with the panels whose boxes meet `box`. It may leave out any that's farther than
// `tolerance` from the probe.
internal fn Panels.find(self, probe: Triangle, box: Box, tolerance: F64, edit found: List<Int>) {
  match @index {
    :tree(tree) => tree.query_box(box, edit found)
    :strip(strip, ranks) => {
      found.clear()
      strip.find(@triangles, probe, box, tolerance, edit found)
      found.sort_by_int(panel => ranks[panel])
    }
  }
}

// Fills `found` with the panels that may be straight above a point.
internal fn Panels.find_above(self, point: Vector, tolerance: F64, edit found: List<Int>) {
  top = vec3(point.x, @box.high.y, point.z)

  // A probe is only ever tested for a gap between it and a strip, which needs no area. So a
  // triangle with two equal corners can stand in for the line.
  line = Triangle { a: point, b: top, c: top }
  @find(line, Box { low: point, high: top }, tolerance, edit found)
}

fn is_tangled(triangles: [Triangle], tree: bvh.Tree) -> Bool {
  var found = List<Int>(), excess = 0
  for i in stride..triangles.size by stride {
    tree.query_box(triangles[i].box(), edit found)
    excess += found.size - most_overlaps
  }

  excess > 0
}
