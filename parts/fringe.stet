// Finds whether rounding off a hole's edges shows in its fringe, which is just over a wall from it.
//
// The drill takes nothing there, but a face that lies across that limit tilts when its nearer
// corner moves. In a crease, where faces bridge the gap, that can change a lot. Lengths are in
// walls.

import ./hole { Hole }
import ./lattice { spacing }
import ./skin { Skin }
import ./triangle { Triangle }
import ./triangle_tree { TriangleTree }

// The surface may move this far. It's half of the leeway that any wall has.
const tolerance = 0.05

internal fn has_moved_fringe(hole: Hole, undrilled: Skin, drilled: Skin) -> Bool {
  before = TriangleTree(faces_across(hole, undrilled))
  after = TriangleTree(faces_across(hole, drilled))
  strays_from(hole, before, after) or strays_from(hole, after, before)
}

// Returns the faces that could have changed past the limit, and all those around them.
fn faces_across(hole: Hole, skin: Skin) -> List<Triangle> {
  skin.triangles.filter_map(([a, b, c]) => {
    if (hole.gap_to(skin.points[a].position) - 1.0).abs() > 4.0 * spacing { return none }
    Triangle { a: skin.points[a].position, b: skin.points[b].position, c: skin.points[c].position }
  })
}

// It tries each face's corners, the middles of its edges, and its own middle.
fn strays_from(hole: Hole, faces: TriangleTree, others: TriangleTree) -> Bool {
  faces.triangles.any(t => {
    middles = [t.a.mix(t.b, 0.5), t.b.mix(t.c, 0.5), t.c.mix(t.a, 0.5), (t.a + t.b + t.c) / 3]
    ([t.a, t.b, t.c][..] + middles).any(point => {
      if not (1.0 < hole.gap_to(point) < 1.0 + 2.0 * spacing) { return false }
      others.nearest_within(point, tolerance) is none
    })
  })
}
