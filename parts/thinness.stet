// The four ways in which a hole can leave a part that's thinner than the wall. A user is given one
// reason for them all, since the cure is the same: move the hole, or aim it straighter in.
//
// Two can be seen before drilling, and two only in the drilled solid. Lengths are in walls.

import ./body { Body }
import ./bridge { leaves_thin_bridge }
import ./drill { Drill }
import ./field { Field }
import ./fringe { has_moved_fringe }
import ./hole { Hole }
import ./joints { has_hanging_part }
import ./skin { Skin }

// Whether the hole would pass too near the outside, or meet it at too flat an angle.
internal fn is_thin_before_drilling(drill: Drill, undrilled: Skin) -> Bool {
  leaves_thin_bridge(drill.hole, drill.core, undrilled) or drill.leaves_feather_edge()
}

// Whether rounding off the hole's edges has moved the surface over a wall from it, or some part now
// hangs by thin joints. The field is the drilled solid's.
internal fn is_thin_after_drilling(
  hole: Hole,
  undrilled: Skin,
  drilled: Skin,
  field: Field,
) -> Bool {
  has_moved_fringe(hole, undrilled, drilled) or has_hanging_part(Body(field, drilled))
}
