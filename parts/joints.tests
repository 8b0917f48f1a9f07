import vectors { vec3 }
import extra/space/shapes { closest_point_on_segment }
import ../tests/draws { Tenths, vector_of }
import ./field { Field }
import ./helpers { tetrahedron_radius }
import ./skin { Skin, clearance, height_error }

// Where a shape is on the lattice, and which way it lies.
data Pose { place: [Tenths; 3], heading: [Tenths; 3] }

// The shape is within 3.5 of the origin.
fn Pose.hangs(self, height_at: fn(Vector) -> F64) -> Bool {
  along = vector_of(@heading).normalize() else vec3(1.0, 0.0, 0.0)
  across = along.cross(vec3(0.0, 0.001, 1.0)).normalize_or_zero()
  axes = [along, across, along.cross(across)]
  middle = vector_of(@place) * spacing
  field = Field(vec3(4.0, 4.0, 4.0), point => height_at(in_axes(point - middle, axes)))
  skin = Skin(field, point => height_at(in_axes(point - middle, axes)))
  has_hanging_part(Body(field, skin))
}

fn in_axes(point: Vector, axes: [Vector; 3]) -> Vector {
  vec3(point.dot(axes[0]), point.dot(axes[1]), point.dot(axes[2]))
}

// It lies along x, from -2 to 2, and has round ends.
fn rod(point: Vector, width: F64, y: F64 = 0.0) -> F64 {
  (point - closest_point_on_segment(point, vec3(-2.0, y, 0.0), vec3(2.0, y, 0.0))).length()
    - width / 2.0
}

// Two plain walls that stand at x = -2 and x = 2, and reach 1.5 from the axis.
fn plates(point: Vector) -> F64 {
  (point.x.abs() - 2.0).hypot(max(0.0, point.y.hypot(point.z) - 1.5)) - reach
}

test "a part hangs by a joint that's a tenth of a wall too thin, and not by a wide one" (
  pose: Pose,
) {
  expect pose.hangs(point => min(plates(point), rod(point, 0.9)))
  expect not pose.hangs(point => min(plates(point), rod(point, 1.1)))
}

test "a part hangs by several thin joints or a broad flat one, but not beside a wide one" (
  pose: Pose,
) {
  expect pose.hangs(point => min(plates(point), min(rod(point, 0.9, -1.0), rod(point, 0.9, 1.0))))
  expect pose.hangs(point => min(plates(point), rod(point, 0.9, point.y.clamp(-1.0, 1.0))))
  expect not pose.hangs(point => {
    min(plates(point), min(rod(point, 0.9, -1.0), rod(point, 1.1, 1.0)))
  })
}

test "a part counts even if it's a single ball" (pose: Pose) {
  expect pose.hangs(point => {
    ball = (point - vec3(2.0, 0.0, 0.0)).length() - reach
    min(min(ball, max(plates(point), point.x)), rod(point, 0.5))
  })
}

// A face lies in a ball around one of the lattice's tetrahedra, and its corners are all that far
// from the ball's path.
test "the ball only rolls where one that's nine tenths of a wall wide would clear the faces" {
  radius = tetrahedron_radius()
  room = Ball.rolling.radius
  expect (room.powi(2) - (spacing / 2.0).powi(2) - radius.powi(2)).sqrt() > 0.45
  expect room < reach - height_error - clearance and radius <= longest_push
  expect reach - (room - longest_push) < ((room - longest_push).powi(2) - radius.powi(2)).sqrt()
}
