// Trims new triangles against the space that a shell has already enclosed.
//
// The only boundary that a new triangle can cross is an older panel. So it's cut along each panel
// that it meets, and then every piece is either wholly inside or wholly outside.

part halving

import ./interior { Interior }
import ./numbers { Vector }
import ./triangle { Box, Piece, Plane, Triangle, middle_of, whole_piece }

// What's left of a triangle. There are no pieces if it's all inside.
internal type Trimmed = whole | pieces(List<Piece>)

type Trimmer {
  interior: read Interior,
  tolerance: F64,         // Points that are this close count as touching.
  found: List<Int> = [],  // Each search for panels fills this, so that it needn't allocate.
}

// A piece of a triangle, a box around it, and the steps whose slabs may overlap it.
type Region { triangle: Triangle, plane: Plane, piece: Piece, box: Box, steps: List<Size> }

// Returns what's left of each triangle outside the interior. A part that lies on the interior's
// surface goes too, since the older surface is the one that's kept. Seen from above, the triangles
// all lie within the hull of `footprint`.
internal fn trim(
  interior: Interior,
  triangles: [Triangle],
  footprint: [Vector],
  tolerance: F64,
) -> List<Trimmed> {
  var bounds = Box.empty()
  for triangle in triangles { bounds = bounds.union(triangle.box()) }
  nearby = interior.steps_near(footprint, bounds.expand(tolerance), tolerance)

  var trimmer = Trimmer { interior, tolerance }
  triangles.map(triangle => {
    plane = triangle.plane(tolerance) else return :pieces([])
    box = triangle.box().expand(tolerance)
    steps = interior.steps_among(nearby, [triangle.a, triangle.b, triangle.c], box, tolerance)
    if steps.is_empty() { return :whole }
    region = Region { triangle, plane, piece: whole_piece(), box, steps }

    // This shortcut only saves time, by dropping a triangle that `cut` would leave nothing of.
    if trimmer.is_buried_by_halves(region) { return :pieces([]) }
    trimmer.cut(region)
  })
}

// Returns what's left of a region. It's `whole` if all of the region is.
fn Trimmer.cut(edit self, region: Region) -> Trimmed {
  (triangle, plane) = (region.triangle, region.plane)
  var pieces: List<Piece> = [region.piece], covers = List<Triangle>()
  for step in region.steps {
    panels = @interior.slabs[step].panels
    panels.find(triangle, region.box, @tolerance, edit @found)
    for index in @found {
      panel = panels.triangles[index]
      if panel.is_flat_in(plane, @tolerance) { covers.push(panel) }
      triangle.cut(plane, panel, @tolerance, edit pieces)
    }
  }

  // No panel passes through a piece now, so its middle speaks for all of it. If it lies on a panel,
  // then the interior is just to one side of it, unless that panel is a fin.
  nudge = plane.normal * @tolerance
  var kept = List<Piece>()
  for piece in pieces {
    middle = triangle.at(middle_of(piece))
    if @is_inside(middle - nudge, region.steps) { continue }
    if @is_inside(middle + nudge, region.steps) { continue }
    kept.push(piece)
  }

  // The pillar can press two sides of the opening together, into a fin that encloses nothing.
  for cover in covers {
    kept = kept.flat_map(piece => triangle.uncovered(piece, cover, @tolerance))
  }

  if kept == pieces { :whole } else { :pieces(kept) }
}

fn Trimmer.is_inside(edit self, point: Vector, steps: [Size]) -> Bool {
  steps.any(step => @interior.slabs[step].encloses(point, @tolerance, edit @found))
}
