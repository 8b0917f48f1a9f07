// Takes a hole out of a finished solid, and rounds off its edges so that none is left thin.
//
// A solid is made of balls whose radius is `reach`. Near the hole, it keeps just those that fit in
// the undrilled solid and are clear of the hole. Lengths are in walls.

import ./body { Body }
import ./cloud { Cloud }
import ./core { Core, height_over, horizon, reach }
import ./field { Field }
import ./hole { Hole }
import ./lattice { spacing }
import ./numbers { Vector }
import ./skin { Skin }

// How far the skin's points are from the hole. As with `reach`, a flat face cuts the corner between
// them, and in a hole that's one wall wide it needs all of this to stay out.
const margin = reach - 0.5

// The least gap between the hole and the center of a ball.
const keep_out = margin + reach

// More than a wall from the hole, the old skin stays. It may stand this far off the balls that are
// left.
const overhang = 0.03

internal type Drill {
  pub readonly hole: Hole,
  pub readonly core: read Core,
  undrilled: Body,
  edge_centers: Cloud,
}

internal fn Drill.new(hole: Hole, core: Core, take undrilled: Body) -> Drill {
  // These start under each point of the skin whose ball might reach a point that the hole changes.
  var centers = undrilled.skin.points.filter_map(point => {
    if not (-reach < hole.gap_to(point) < 1.0 + 2.0 * reach) { return none }
    edge_center_near(try core.nearest(point), hole, undrilled)
  })

  // Under a crease, balls also fit away from the core. One that's nearly on it would only make the
  // edge lumpy.
  field = undrilled.field
  field.lattice.each_node(node => {
    if not field.holds(node) or (hole.gap_to(node.position()) - keep_out).abs() > spacing { return }
    center = edge_center_near(node.position(), hole, undrilled) else return
    if core.height_at(center) > margin - reach { centers.push(center) }
  })

  Drill { hole, core, undrilled, edge_centers: Cloud(centers) }
}

// Whether an edge is so sharp that it can't be rounded off within a wall of the hole.
internal fn Drill.leaves_feather_edge(self) -> Bool {
  // Written with `any`, this keeps the proof of `solids_agree` from finishing.
  for point in @undrilled.skin.points {
    if not (1.0 < @hole.gap_to(point) < keep_out + horizon) { continue }
    if height_over(@nearest_center(point), point) > overhang { return true }
  }

  false
}

// Returns the field and the skin of the drilled solid.
internal fn Drill.finish(self) -> (Field, Skin) {
  field = @undrilled.field.intersection(point => {
    if @may_change(point) { @height_at(point) } else { -reach }
  })

  skin = Skin(field, point => @height_at(point))
  (field, skin)
}

// Returns the center of the ball that a point of the drilled skin is on.
internal fn Drill.center_for(self, point: Vector) -> Vector? {
  if @may_change(point) { @nearest_center(point) } else { @core.nearest(point) }
}

fn Drill.nearest_center(self, point: Vector) -> Vector? {
  on_core = @core.nearest(point)

  // The first two keep the old surface and the hole's side smooth, and the last makes the edge.
  var nearest: Vector? = none
  for center in [
    if on_core is some(found) and @hole.gap_to(found) >= keep_out { on_core } else { none },
    if @hole.push_out(point, keep_out) is some(found) and @undrilled.fits(:rounding, found) {
      found
    } else {
      none
    },
    @edge_centers.nearest_within(point, horizon),
  ] {
    if height_over(center, point) < height_over(nearest, point) { nearest = center }
  }

  nearest
}

fn Drill.may_change(self, point: Vector) -> Bool { @hole.gap_to(point) <= 1.0 }

fn Drill.height_at(self, point: Vector) -> F64 { height_over(@center_for(point), point) }

// Pushes a ball away from the hole and the skin by turns. Returns its center once it fits.
fn edge_center_near(start: Vector, hole: Hole, undrilled: Body) -> Vector? {
  first = try hole.push_out(start, keep_out)
  settled = try undrilled.settle(:rounding, first, (center, touched) => {
    hole.push_out(touched + (try (center - touched).normalize()) * reach, keep_out)
  })

  // The hole may have pushed it right out through the skin.
  if undrilled.holds(settled) { settled } else { none }
}
