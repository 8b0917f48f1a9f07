// The space that one step has enclosed, and whether a point or a shape is in it.
//
// A slab is bounded by the panels of its step's untrimmed band, and ends at the planes of two rims.
// No rim ever moves backward, so it lies wholly between those planes.

import ./numbers { Vector }
import ./panels { Panels }
import ./triangle { Box, Plane, Triangle }

// Both planes face the way that the shell grows.
internal type Slab {
  pub readonly back: Plane,
  front: Plane,
  pub readonly box: Box,
  pub readonly panels: Panels,
}

internal fn Slab.new(back: Plane, front: Plane, take band: List<Triangle>) -> Slab {
  panels = Panels(band)
  Slab { back, front, box: panels.box, panels }
}

// Rims stand upright, so a line straight up from a point can only leave a slab through its panels.
// `found` is scratch space.
internal fn Slab.encloses(self, point: Vector, tolerance: F64, edit found: List<Int>) -> Bool {
  if not @box.contains_point(point) { return false }

  // A thin, slanted slab takes up little of its box.
  if @back.height_of(point) < -tolerance or @front.height_of(point) > tolerance { return false }

  // A caller may have moved the point off a panel by `tolerance`, and a margin that's well under
  // that can't take it back through.
  start = @off_ends(point, tolerance / 8.0)
  @panels.find_above(start, tolerance, edit found)
  found.sum(panel => @panels.triangles[panel].crossing_above(start)) != 0
}

// Moves a point that's on one of the ends just inside it. A line up an end would pass some of the
// panels' edges on one side and some on the other, as rounding had it.
fn Slab.off_ends(self, point: Vector, margin: F64) -> Vector {
  if @back.height_of(point).abs() < margin { return point + @back.normal * 2 * margin }
  if @front.height_of(point).abs() < margin { return point - @front.normal * 2 * margin }
  point
}

// If this is false, a shape with this footprint and box at most stands on one of the slab's ends.
// Most calls end at the box, so without `inline`, growing takes 8% longer.
internal inline fn Slab.may_overlap(self, footprint: [Vector], box: Box, tolerance: F64) -> Bool {
  @box.intersects(box)
    and (footprint.any(corner => @back.height_of(corner) > tolerance)
      or lies_in(@back, footprint, tolerance))
    and (footprint.any(corner => @front.height_of(corner) < -tolerance)
      or lies_in(@front, footprint, tolerance))
}

// A shape that lies flat between two slabs reaches into neither, but it's inside the interior.
fn lies_in(plane: Plane, footprint: [Vector], tolerance: F64) -> Bool {
  footprint.all(corner => plane.height_of(corner).abs() <= tolerance)
}
