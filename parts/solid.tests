import ./helpers { tetrahedron_radius }
import ./skin { clearance, height_error }

// The judge of walls only samples a solid. This is why the points between its samples are right
// too.
test "no point of a face can be under half a wall from the surface, or over a whole one" {
  radius = tetrahedron_radius()
  error = height_error + clearance
  expect ((reach - error).powi(2) - radius.powi(2)).sqrt() > 0.5
  expect reach + error <= 0.6 and reach + error + radius <= 1.0
}

// Each point along the middle of a way out is a wall from the surface. The nodes that are nearest
// to those points are neighbors in turn, so the flood can follow them if none is in the solid.
test "the flood can follow any way out that's over two walls wide" {
  expect 1.0 - tetrahedron_radius() > reach
}
