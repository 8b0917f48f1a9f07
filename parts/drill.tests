import vectors { vec3 }
import ./helpers { tetrahedron_radius }
import ./mesh { Color, Face, Mesh, Vertex }
import ./skin { clearance, height_error }
import ./surface { Surface }

// A square that's 10 wide, and lies where z is 0.
fn plate() -> Core {
  vertices = [(-1.0, -1.0), (1.0, -1.0), (1.0, 1.0), (-1.0, 1.0)].map(((x, y)) => {
    Vertex { position: vec3(x, y, 0.0), normal: vec3(0.0, 0.0, 1.0), color: Color.hex(0) }
  })

  faces: List<Face> = [Face { corners: [0, 1, 2], step: 0 }, Face { corners: [0, 2, 3], step: 0 }]
  Core { surface: Surface(Mesh { vertices, faces }, 10.0), lid: none }
}

// Returns the points of the plate's skin before and after it's drilled.
fn drill_plate(hole: Hole) -> (List<Vector>, List<Vector>) {
  core = plate()
  field = Field(vec3(5.55, 5.55, 0.55), point => core.height_at(point))
  skin = Skin(field, point => core.height_at(point))
  (_, drilled) = Drill(hole, core, Body(field, skin)).finish()
  (skin.points.map(point => point.position), drilled.points.map(point => point.position))
}

fn beyond_a_wall(points: [Vector], hole: Hole) -> List<Vector> {
  points.filter(point => hole.gap_to(point) > 1.0).sorted_by(point => (point.x, point.y, point.z))
}

test "a hole straight through a plate has a half-round edge" {
  width = each(1.0, 3.0)
  (_, after) = drill_plate(Hole { from: vec3(0.0, 0.0, -3.0), to: vec3(0.0, 0.0, 3.0), width })
  ring = width / 2.0 + 0.6
  edge = after.filter(point => point.xy().length() < ring)
  expect edge.size > 100

  // It's a row of balls, so it dips a little between them.
  expect edge.all(point => 0.54 <= vec3(point.xy().length() - ring, 0.0, point.z).length() <= 0.56)
}

test "a slanted hole is kept clear, and moves no point that's a wall from it" {
  slant = vec3(each(0.0, 1.0, 4.0), 1.0, 4.0)
  hole = Hole { from: -slant, to: slant, width: 1.5 }
  (before, after) = drill_plate(hole)
  expect after.all(point => hole.gap_to(point) >= 0.043)
  (far_before, far_after) = (beyond_a_wall(before, hole), beyond_a_wall(after, hole))
  expect far_before.size == far_after.size > 0
  for i, point in far_before { expect (point - far_after[i]).length() < 1e-6 }
}

// The judge of holes only tries some. This is why the cord fits in any other. A face lies in a ball
// around one of the lattice's tetrahedra, and its corners are all that far from the hole's line.
test "no point of a face can be in the hole, and its side is within a tenth of a wall" {
  radius = tetrahedron_radius()
  error = height_error + clearance
  narrowest = 0.5
  expect ((narrowest + margin - error).powi(2) - radius.powi(2)).sqrt() > narrowest
  expect margin + error <= 0.1
}

test "an edge is a feather just if the hole is nearly flat to the plate" {
  (degrees, is_feather) = each((0.0, false), (60.0, false), (78.0, true))
  slant = vec3(degrees.to_radians().sin(), 0.0, degrees.to_radians().cos()) * 9.0
  core = plate()
  field = Field(vec3(5.55, 5.55, 0.55), point => core.height_at(point))
  skin = Skin(field, point => core.height_at(point))
  drill = Drill(Hole { from: -slant, to: slant, width: 1.0 }, core, Body(field, skin))
  expect drill.leaves_feather_edge() == is_feather
}
