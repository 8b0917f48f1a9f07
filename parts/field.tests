import vectors { vec3 }
import ../tests/draws { Tenths, vector_of }
import ./core { reach }
import ./lattice { spacing }

// A hollow ball whose wall is from 1 to 2 from the origin, with a hole drilled down from its top.
fn drilled_ball(point: Vector, hole: F64) -> F64 {
  wall = (point.length() - 1.5).abs() - 0.5
  if point.y > 0.0 { max(wall, hole - point.xz().length()) } else { wall }
}

test "a sealed pocket is filled" {
  field = Field(vec3(2.0, 2.0, 2.0), point => drilled_ball(point, -1.0))
  field.lattice.each_node(node => { expect field.holds(node) == (node.position().length() < 2.0) })
}

test "a hollow that leads out stays empty" {
  field = Field(vec3(2.0, 2.0, 2.0), point => drilled_ball(point, 0.1))
  expect not field.holds(Node { x: 0, y: 0, z: 0 })
  field.lattice.each_node(node => {
    expect field.holds(node) == (drilled_ball(node.position(), 0.1) < 0.0)
  })
}

// The way out is as tight as it can be, since there's shell all around it for three walls' length.
test "a way out that's two walls wide keeps its hollow empty, wherever it lies" (
  place: [Tenths; 3],
  heading: [Tenths; 3],
) {
  (middle, outward) = (vector_of(place) * spacing, vector_of(heading).normalize() else return)
  field = Field(vec3(6.0, 6.0, 6.0), point => {
    offset = point - middle
    off_the_way = (offset - outward * max(0.0, offset.dot(outward))).length()
    max(max(2.0 - offset.length(), offset.length() - 5.0), 1.0 - off_the_way) - reach
  })

  expect not field.holds(Node.near(middle))
}

test "the flood gets all the way around a shape that fills its extent" {
  field = Field(vec3(0.75, 0.75, 0.75), point => point.max_abs_component() - 0.750001)
  field.lattice.each_node(node => {
    expect field.holds(node) == (node.position().max_abs_component() <= 0.75)
  })
}

test "a filled pocket stays filled where it's cut open, and has heights there" {
  ball = Field(vec3(2.0, 2.0, 2.0), point => drilled_ball(point, -1.0))
  half = ball.intersection(point => point.y - 0.1)
  half.lattice.each_node(node => {
    expect half.holds(node) == (node.position().length() < 2.0 and node.y <= 0)
  })

  expect half.height_of(Node { x: 0, y: 0, z: 0 }).is_near(-0.1, 1e-6)
}

test "a cut that has no way out takes nothing" {
  ball = Field(vec3(2.0, 2.0, 2.0), point => drilled_ball(point, -1.0))
  cut = ball.intersection(point => 1.2 - point.length())
  cut.lattice.each_node(node => { expect cut.holds(node) == ball.holds(node) })
}
