// Takes a hole out of a finished solid, and rounds off its edges so that none is left thin.
//
// A solid is made of balls whose radius is `reach`. Near the hole, it keeps just those that fit in
// the undrilled solid and are clear of the hole. Lengths are in walls.

import ./cloud { Cloud }
import ./core { Core, height_over, horizon, reach }
import ./field { Field }
import ./hole { Hole }
import ./lattice { Node, spacing }
import ./numbers { Vector }
import ./skin { Skin, clearance, height_error }

// How far the skin's points are from the hole. As with `reach`, a flat face cuts the corner between
// them, and in a hole that's one wall wide it needs all of this to stay out.
const margin = reach - 0.5

// The least gap between the hole and the center of a ball.
const keep_out = margin + reach

// A ball fits if none of the skin's points is nearer than this to its center. So those that are
// centered on the core all do.
const room = reach - height_error - clearance

// More than a wall from the hole, the old skin stays. It may stand this far off the balls that are
// left.
const overhang = 0.03

// A ball that's wedged between the skin and the hole gets this many pushes from each to find room.
const pushes = 32

internal type Drill { hole: Hole, core: read Core, blank: Blank, edge_centers: Cloud }

// The undrilled solid.
type Blank { field: read Field, skin: Cloud }

// The field and the skin are those of the undrilled solid.
internal fn Drill.new(hole: Hole, core: Core, field: Field, skin: Skin) -> Drill {
  blank = Blank { field, skin: Cloud(skin.points.map(point => point.position)) }

  // These start under each point of the skin whose ball might reach a point that the hole changes.
  var centers = blank.skin.points.filter_map(point => {
    if not (-reach < hole.gap_to(point) < 1.0 + 2.0 * reach) { return none }
    blank.settle(try core.nearest(point), hole)
  })

  // Under a crease, balls also fit away from the core. One that's nearly on it would only make the
  // edge lumpy.
  field.lattice.each_node(node => {
    if not field.holds(node) or (hole.gap_to(node.position()) - keep_out).abs() > spacing { return }
    center = blank.settle(node.position(), hole) else return
    if core.height_at(center) > margin - reach { centers.push(center) }
  })

  Drill { hole, core, blank, edge_centers: Cloud(centers) }
}

// Whether an edge is so sharp that it can't be rounded off within a wall of the hole.
internal fn Drill.leaves_feather_edge(self) -> Bool {
  // Written with `any`, this keeps the proof of `solids_agree` from finishing.
  for point in @blank.skin.points {
    if not (1.0 < @hole.gap_to(point) < keep_out + horizon) { continue }
    if height_over(@nearest_center(point), point) > overhang { return true }
  }

  false
}

// Returns the field and the skin of the drilled solid.
internal fn Drill.finish(self) -> (Field, Skin) {
  field = @blank.field.intersection(point => {
    if @may_change(point) { @height_at(point) } else { -reach }
  })

  skin = Skin(field, point => @height_at(point))
  (field, skin)
}

// Returns the center of the ball that a point of the drilled skin is on.
internal fn Drill.center_for(self, point: Vector) -> Vector? {
  if @may_change(point) { @nearest_center(point) } else { @core.nearest(point) }
}

fn Drill.nearest_center(self, point: Vector) -> Vector? {
  on_core = @core.nearest(point)

  // The first two keep the old surface and the hole's side smooth, and the last makes the edge.
  var nearest: Vector? = none
  for center in [
    if on_core is some(found) and @hole.gap_to(found) >= keep_out { on_core } else { none },
    if @hole.push_out(point, keep_out) is some(found) and @blank.fits(found) {
      found
    } else {
      none
    },
    @edge_centers.nearest_within(point, horizon),
  ] {
    if height_over(center, point) < height_over(nearest, point) { nearest = center }
  }

  nearest
}

fn Drill.may_change(self, point: Vector) -> Bool { @hole.gap_to(point) <= 1.0 }

fn Drill.height_at(self, point: Vector) -> F64 { height_over(@center_for(point), point) }

// If the skin is that far off, the nearest node is on the same side of it.
fn Blank.fits(self, center: Vector) -> Bool {
  @field.holds(Node.near(center)) and @skin.nearest_within(center, room) is none
}

// Pushes a ball away from the hole and the skin by turns. Returns its center once it fits.
fn Blank.settle(self, start: Vector, hole: Hole) -> Vector? {
  var center = start
  for _ in 0..pushes {
    center = try hole.push_out(center, keep_out)
    if @fits(center) { return center }
    touched = try @skin.nearest_within(center, room)
    center = touched + (try (center - touched).normalize()) * reach
  }

  none
}
