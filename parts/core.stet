// What a solid's wall is put around, and how far a point is from it. Lengths are in walls.

import ./lattice { spacing }
import ./lid { Lid }
import ./numbers { Vector }
import ./surface { Surface }

// How far the skin's points are from the surface. It has to be over a half, since a flat face cuts
// the corner between them. If points in a ball of radius r are all at least d from the surface,
// then any point between them is at least √(d² - r²) from it. For the ball around one of the
// lattice's tetrahedra that comes to just over a half, so a larger `spacing` would make the wall
// too thin.
internal const reach = 0.55

// A filled solid has a lid, which makes a sealed pocket of all the space that the rim has swept.
internal data Core { surface: Surface, lid: Lid? }

internal fn Core.extent(self) -> Vector { @surface.extent().max(@lid?.extent() else Vector.zero()) }

// Past one edge of the lattice from the skin, all that matters is that a point is outside it.
internal const horizon = reach + spacing

internal fn Core.height_at(self, point: Vector) -> F64 { height_over(@nearest(point), point) }

// Returns how high a point is above the skin that's put around `center`.
internal fn height_over(center: Vector?, point: Vector) -> F64 {
  (center.map(found => (found - point).length()) else horizon) - reach
}

// Returns none if the core is over the horizon.
internal fn Core.nearest(self, point: Vector) -> Vector? {
  spot = @surface.nearest_within(point, horizon) else return @lid_within(point, horizon)
  @lid_within(point, (spot.position - point).length()) else spot.position
}

internal fn Core.lid_within(self, point: Vector, limit: F64) -> Vector? {
  (try @lid).nearest_within(point, limit)
}
