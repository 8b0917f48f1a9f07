// The space that a shell has enclosed so far, and trimming a new triangle against it.
//
// The space is a row of slabs, one for each step, so the only boundary that a new triangle can
// cross is a panel.

import ./numbers { Vector }
import ./slab { Slab }
import ./triangle { Box, Piece, Plane, Triangle, middle_of, whole_piece }

// A box around each run of slabs lets a search skip most of a long shell.
internal type Interior { slabs: List<Slab> = [], run_boxes: List<Box> = [] }
  claim @run_boxes.size == @slabs.size.ceil_div(run_length)
  claim if @has_no_nan() {
    every step, slab in @slabs { holds(@run_boxes[step / run_length], slab.box) }
  }

// Only a box with a NaN in it fails to hold itself.
spec fn Interior.has_no_nan(self) -> Bool {
  every slab in @slabs { holds(slab.box, slab.box) }
}

spec fn holds(outer: Box, inner: Box) -> Bool {
  outer.low.x <= inner.low.x
    and inner.high.x <= outer.high.x
    and outer.low.y <= inner.low.y
    and inner.high.y <= outer.high.y
    and outer.low.z <= inner.low.z
    and inner.high.z <= outer.high.z
}

const run_length = 16

// A piece that's near more slabs than this is worth halving.
const crowd = 96

// A piece of a triangle, a box around it, and the steps whose slabs may overlap it.
type Region { piece: Piece, box: Box, steps: List<Size> }

// What's left of a triangle. There are no pieces if it's all inside.
internal type Trimmed = whole | pieces(List<Piece>)

internal fn Interior.new() -> Interior { Interior {} }

internal fn Interior.add_slab(edit self, back: Plane, front: Plane, take band: List<Triangle>) {
  slab = Slab(back, front, band)
  if @slabs.size % run_length == 0 { @run_boxes.push(Box.empty()) }
  edit run_box = @run_boxes[@slabs.size / run_length]
  run_box = run_box.union(slab.box)
  @slabs.push(slab)
}

// Returns what's left of each triangle outside the interior. A part that lies on the interior's
// surface goes too, since the older surface is the one that's kept. Seen from above, the triangles
// all lie within the hull of `footprint`.
internal fn Interior.trim(
  self,
  triangles: [Triangle],
  footprint: [Vector],
  tolerance: F64,
) -> List<Trimmed> {
  var box = Box.empty()
  for triangle in triangles { box = box.union(triangle.box()) }
  nearby = @steps_near(footprint, box.expand(tolerance), tolerance)

  var trimmed = List<Trimmed>(), found = List<Int>()
  for triangle in triangles {
    trimmed.push(@trim_one(triangle, nearby, tolerance, edit found))
  }

  trimmed
}

// Returns the steps whose slabs may overlap a shape.
fn Interior.steps_near(self, footprint: [Vector], box: Box, tolerance: F64) -> List<Size> {
  // The runs only save time. No slab is passed over, however old it is.
  claim @has_all_near(result, @slabs.size, footprint, box, tolerance)

  var nearby = List<Size>()
  for run, run_box in @run_boxes {
    invariant @has_all_near(nearby, run * run_length, footprint, box, tolerance)

    if not run_box.intersects(box) { continue }
    for step in run * run_length..min((run + 1) * run_length, @slabs.size) {
      invariant @has_all_near(nearby, step, footprint, box, tolerance)

      if @slabs[step].may_overlap(footprint, box, tolerance) { nearby.push(step) }
    }
  }

  nearby
}

// Whether `steps` has each step before `end` whose slab may overlap the shape.
spec fn Interior.has_all_near(
  self,
  steps: [Size],
  end: Int,
  footprint: [Vector],
  box: Box,
  tolerance: F64,
) -> Bool {
  if @has_no_nan() {
    every step, slab in @slabs {
      if step < end and slab.may_overlap(footprint, box, tolerance) { steps.has(step) }
    }
  }
}

// `nearby` lists the only slabs that can matter, and `found` is scratch space.
fn Interior.trim_one(
  self,
  triangle: Triangle,
  nearby: [Size],
  tolerance: F64,
  edit found: List<Int>,
) -> Trimmed {
  plane = triangle.plane(tolerance) else return :pieces([])
  corners = [triangle.a, triangle.b, triangle.c]
  box = triangle.box().expand(tolerance)
  steps = nearby.filter(step => @slabs[step].may_overlap(corners, box, tolerance))
  if steps.is_empty() { return :whole }

  region = Region { piece: whole_piece(), box, steps }
  if @halves_of(triangle, region, tolerance) is some(halves)
      and @buries(triangle, plane, halves, tolerance, edit found) {
    return :pieces([])
  }

  @trim_region(triangle, plane, region, tolerance, edit found)
}

// Whether nothing is left of the regions. Each cut runs right across the pieces that it meets, so a
// triangle that's buried among hundreds of ribs would take thousands, where its halves take few.
fn Interior.buries(
  self,
  triangle: Triangle,
  plane: Plane,
  take regions: List<Region>,
  tolerance: F64,
  edit found: List<Int>,
) -> Bool {
  while regions.pop() is some(region) {
    if @halves_of(triangle, region, tolerance) is some(halves) {
      regions.append(halves)
    } else if @trim_region(triangle, plane, region, tolerance, edit found) != :pieces([]) {
      return false
    }
  }

  true
}

// Splits a region between the two slabs that are nearest to its middle. Returns none if it's near
// few slabs, or a half would be near almost as many.
fn Interior.halves_of(self, triangle: Triangle, region: Region, tolerance: F64) -> List<Region>? {
  if region.steps.size <= crowd { return none }
  middle = triangle.at(middle_of(region.piece))
  nearest = try region.steps.min_by(step => @slabs[step].back.height_of(middle).abs())
  halves = (try triangle.split(region.piece, @slabs[nearest].back, tolerance)).map(piece => {
    corners = piece.map(weights => triangle.at(weights))
    box = Box.from_points(corners).expand(tolerance)
    steps = region.steps.filter(step => @slabs[step].may_overlap(corners, box, tolerance))
    Region { piece, box, steps }
  })

  if halves.all(half => half.steps.size <= region.steps.size * 7 / 8) { halves } else { none }
}

// Returns what's left of a region. It's `whole` if all of the region is.
fn Interior.trim_region(
  self,
  triangle: Triangle,
  plane: Plane,
  region: Region,
  tolerance: F64,
  edit found: List<Int>,
) -> Trimmed {
  var pieces: List<Piece> = [region.piece], covers = List<Triangle>()
  for step in region.steps {
    slab = @slabs[step]
    slab.panels.find(triangle, region.box, tolerance, edit found)
    for index in found {
      panel = slab.panels.triangles[index]
      if panel.is_flat_in(plane, tolerance) { covers.push(panel) }
      triangle.cut(plane, panel, tolerance, edit pieces)
    }
  }

  // No panel passes through a piece now, so its middle speaks for all of it. If it lies on a panel,
  // then the interior is just to one side of it, unless that panel is a fin.
  nudge = plane.normal * tolerance
  var kept = List<Piece>()
  for piece in pieces {
    middle = triangle.at(middle_of(piece))
    if @encloses(middle - nudge, region.steps, tolerance, edit found) { continue }
    if @encloses(middle + nudge, region.steps, tolerance, edit found) { continue }
    kept.push(piece)
  }

  // The pillar can press two sides of the opening together, into a fin that encloses nothing.
  for cover in covers {
    kept = kept.flat_map(piece => triangle.uncovered(piece, cover, tolerance))
  }

  if kept == pieces { :whole } else { :pieces(kept) }
}

fn Interior.encloses(
  self,
  point: Vector,
  steps: [Size],
  tolerance: F64,
  edit found: List<Int>,
) -> Bool {
  for step in steps {
    if @slabs[step].encloses(point, tolerance, edit found) { return true }
  }

  false
}
