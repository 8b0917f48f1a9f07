// A finished solid, and where a ball has room inside it. Drilling a hole and checking what it
// leaves both ask that. Lengths are in walls.

import ./cloud { Cloud }
import ./core { reach }
import ./field { Field }
import ./lattice { Node }
import ./numbers { Vector }
import ./skin { Skin, clearance, height_error }

internal type Body { pub readonly field: read Field, pub readonly skin: Cloud }

// A ball has room if none of the skin's points is nearer than `radius` to its center. There are two
// sizes, since they do different jobs.
internal table Ball | radius: F64 {
  // It becomes the metal at a hole's edge, so it's as large as it can be while those that are
  // centered on the core all fit.
  rounding          | reach - height_error - clearance

  // It only gauges joints. It's a little smaller, so that it moves freely along a plain wall, but a
  // joint that's a tenth of a wall too thin still stops it. That takes over a half, because faces
  // cut the corners between the skin's points, and the ball goes straight between places that are
  // up to a cube of the lattice apart.
  rolling           | 0.532
}

// A ball that's wedged gets this many pushes to find room.
const pushes = 32

// The skin is the field's.
internal fn Body.new(field: Field, skin: Skin) -> Body {
  Body { field, skin: Cloud(skin.points.map(point => point.position)) }
}

internal fn Body.fits(self, ball: Ball, center: Vector) -> Bool {
  @holds(center) and @touched_by(ball, center) is none
}

// It's only right for a ball that has room. The skin is then so far off that the nearest node is on
// the same side of it.
internal fn Body.holds(self, center: Vector) -> Bool { @field.holds(Node.near(center)) }

// Pushes a ball until it has room, and returns its center. `push` is given the center and the point
// of the skin that the ball touches, and returns the next center to try, or none to give up.
internal fn Body.settle(
  self,
  ball: Ball,
  start: Vector,
  push: fn(Vector, Vector) -> Vector?,
) -> Vector? {
  var center = start
  for _ in 0..pushes {
    touched = @touched_by(ball, center) else return center
    center = try push(center, touched)
  }

  none
}

fn Body.touched_by(self, ball: Ball, center: Vector) -> Vector? {
  @skin.nearest_within(center, ball.radius)
}
