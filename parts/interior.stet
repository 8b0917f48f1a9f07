// The space that a shell has enclosed so far, as a row of slabs with one for each step, and the
// search for those that are near a shape.

import ./numbers { Vector }
import ./slab { Slab }
import ./triangle { Box, Plane, Triangle }

// A box around each run of slabs lets a search skip most of a long shell.
internal type Interior { pub readonly slabs: List<Slab> = [], run_boxes: List<Box> = [] }
  claim @run_boxes.size == @slabs.size.ceil_div(run_length)
  claim if @has_no_nan() {
    every step, slab in @slabs { holds(@run_boxes[step / run_length], slab.box) }
  }

// Only a box with a NaN in it fails to hold itself.
spec fn Interior.has_no_nan(self) -> Bool {
  every slab in @slabs { holds(slab.box, slab.box) }
}

spec fn holds(outer: Box, inner: Box) -> Bool {
  outer.low.x <= inner.low.x
    and inner.high.x <= outer.high.x
    and outer.low.y <= inner.low.y
    and inner.high.y <= outer.high.y
    and outer.low.z <= inner.low.z
    and inner.high.z <= outer.high.z
}

const run_length = 16

internal fn Interior.new() -> Interior { Interior {} }

internal fn Interior.add_slab(edit self, back: Plane, front: Plane, take band: List<Triangle>) {
  slab = Slab(back, front, band)
  if @slabs.size % run_length == 0 { @run_boxes.push(Box.empty()) }
  edit run_box = @run_boxes[@slabs.size / run_length]
  run_box = run_box.union(slab.box)
  @slabs.push(slab)
}

// Returns the steps whose slabs may overlap a shape. The shape is in `box`, and seen from above,
// it's within the hull of `footprint`.
internal fn Interior.steps_near(self, footprint: [Vector], box: Box, tolerance: F64) -> List<Size> {
  // The runs only save time. No slab is passed over, however old it is.
  claim @has_all_near(result, @slabs.size, footprint, box, tolerance)

  var nearby = List<Size>()
  for run, run_box in @run_boxes {
    invariant @has_all_near(nearby, run * run_length, footprint, box, tolerance)

    if not run_box.intersects(box) { continue }
    for step in run * run_length..min((run + 1) * run_length, @slabs.size) {
      invariant @has_all_near(nearby, step, footprint, box, tolerance)

      if @slabs[step].may_overlap(footprint, box, tolerance) { nearby.push(step) }
    }
  }

  nearby
}

// Whether `steps` has each step before `end` whose slab may overlap the shape.
spec fn Interior.has_all_near(
  self,
  steps: [Size],
  end: Int,
  footprint: [Vector],
  box: Box,
  tolerance: F64,
) -> Bool {
  if @has_no_nan() {
    every step, slab in @slabs {
      if step < end and slab.may_overlap(footprint, box, tolerance) { steps.has(step) }
    }
  }
}

// Returns those of `steps` whose slabs may overlap a shape, such as a part of the one that they
// were found for. Without `inline`, growing takes 4% longer.
internal inline fn Interior.steps_among(
  self,
  steps: [Size],
  footprint: [Vector],
  box: Box,
  tolerance: F64,
) -> List<Size> {
  steps.filter(step => @slabs[step].may_overlap(footprint, box, tolerance))
}
