import vectors { vec3 }
import extra/space
import ../shells {
  Color, Fill, Gland, Growth, Hole, Opening, Pigment, Recipe, Rhythm, Ribs, Solid, Spurts, Vector,
}
import ../specimens { Specimen }
import ./helpers { grown }
import ./model/closed { flaw_of, holds, volume_of }
import ./model/triangles { corners_of }
import ./recipes { neck, needle, square_tube }

fn box_of(solid: Solid) -> Vector {
  space.Bounds.from_points(solid.mesh.vertices.map(vertex => vertex.position)).size()
}

test "the hollow tube has its size, its wall and its volume" {
  set_time_limit(120s)
  solid = grown(square_tube(), 35).solid_at(35, size: 41.0, wall: 1.0)
  box = box_of(solid)
  expect 11.0 <= box.x <= 11.2 and 11.0 <= box.y <= 11.2 and 41.0 <= box.z <= 41.2
  expect [4.5, 5.0, 5.5, -4.5, -5.5].all(x => holds(solid.mesh, vec3(x, 0.0, 0.0)))
  expect not [0.0, 2.0, 4.4, 5.6, -4.4, -5.6].any(x => holds(solid.mesh, vec3(x, 0.0, 0.0)))
  expect 1540.0 <= solid.volume <= 1950.0 and volume_of(solid.mesh).is_near(solid.volume, 1e-6)
}

test "the filled tube has a flat lid, which has the color of the nearest wall" {
  set_time_limit(120s)
  stripe = Pigment { color: Color.hex(0), glands: [Gland { place: 0.625, width: 0.25 }] }
  recipe = Recipe { ..square_tube(), pigments: [stripe] }
  solid = grown(recipe, 35).solid_at(35, size: 41.0, wall: 1.0, fill: :filled)
  expect holds(solid.mesh, vec3(0.0, 0.0, 0.0)) and holds(solid.mesh, vec3(0.0, 0.0, 20.45))
  expect not holds(solid.mesh, vec3(0.0, 0.0, 20.65)) and 4530.0 <= solid.volume <= 4720.0

  lid = solid.mesh.vertices.filter(v => v.position.z > 0.0 and v.position.xy().length() < 4.5)
  expect not lid.is_empty() and lid.all(v => 20.5 <= v.position.z <= 20.6 and v.normal.z > 0.99)
  expect lid.all(v => v.position.y > -v.position.x.abs() - 0.3 or v.color == stripe.color)
  expect lid.all(v => v.position.y < -v.position.x.abs() + 0.3 or v.color == recipe.color)
}

test "a coil that has closed on itself is a ring that's solid right through" {
  set_time_limit(120s)
  growth = Growth.coil(100, widening: 1.0, radius: 3.0)
  shell = grown(Recipe { opening: Opening.ellipse(2.0, 2.0), growth }, 300)
  solid = shell.solid_at(300, size: 25.0, wall: 1.0, fill: each(Fill.all))
  expect holds(solid.mesh, vec3(9.0, 0.0, 0.0)) and holds(solid.mesh, vec3(-9.0, 0.0, 0.0))
  expect not holds(solid.mesh, Vector.zero()) and 2170.0 <= solid.volume <= 2310.0
}

// Its box is from -4 to 4 in x and z, and from -9 to 1 in y. A turn passes x = 3 at each y of 0, -4
// and -8.
test "a filled coil leaves the space between its turns empty" {
  set_time_limit(120s)
  growth = Growth.coil(20, widening: 1.0, radius: 3.0, drop: 4.0)
  shell = grown(Recipe { opening: Opening.ellipse(2.0, 2.0, 12), growth }, 40)
  mesh = shell.solid_at(40, size: 10.5, wall: 0.5, fill: :filled).mesh
  expect holds(mesh, vec3(3.0, 0.0, 0.0)) and holds(mesh, vec3(-3.0, each(2.0, -2.0), 0.0))
  expect not holds(mesh, vec3(3.0, 2.0, 0.0)) and not holds(mesh, vec3(-3.0, 0.0, 0.0))
  expect not holds(mesh, Vector.zero())
}

test "the hollow behind a neck is filled just if the wall seals the neck" {
  set_time_limit(120s)
  (height, is_sealed) = each((-0.95, true), (-0.5, false))
  recipe = Recipe { ..square_tube(), ribs: [neck(height)] }
  solid = grown(recipe, 35).solid_at(35, size: 41.0, wall: 1.0)
  expect holds(solid.mesh, vec3(0.0, 0.0, -10.0)) == is_sealed
  expect not holds(solid.mesh, vec3(0.0, 0.0, 15.0))
}

test "a neck that's just over two walls wide keeps its hollow empty" {
  set_time_limit(300s)
  recipe = Recipe {
    opening: Opening.ellipse(10.0, 10.0),
    growth: Growth { advance: 1.0, turn: each(0.0, 0.1, 0.3, 0.5, 0.7) },
    ribs: [neck(-0.79)],
  }

  solid = grown(recipe, 35).solid_at(35, size: 41.0, wall: 1.0)
  expect not holds(solid.mesh, vec3(0.0, 0.0, -10.0)) and solid.volume < 1300.0
}

test "a solid has the colors and the steps of the surface, inside and out" {
  set_time_limit(120s)
  (white, black) = (Color.hex(0xffffff), Color.hex(0))
  pigment = Pigment { color: black, glands: [Gland { rhythm: Rhythm { period: 1, start: 18 } }] }
  shell = grown(Recipe { ..square_tube(), color: white, pigments: [pigment] }, 35)
  mesh = shell.solid_at(35, size: 41.0, wall: 1.0).mesh
  expect mesh.vertices.all(vertex => vertex.position.z >= 0.0 or vertex.color == white)
  expect mesh.vertices.all(vertex => vertex.position.z <= 5.0 or vertex.color == black)
  expect mesh.faces.all(face => face.step <= 35)
  ring = mesh.faces.filter(face => corners_of(mesh, face).all(corner => 10.0 <= corner.z <= 11.0))
  expect not ring.is_empty() and ring.all(face => 25 <= face.step <= 27)
}

test "a solid is the same however far the shell has grown since" {
  var shell = grown(square_tube(), 6)
  fill = each(Fill.all)
  solid = shell.solid_at(6, size: 8.0, wall: 2.0, fill: fill)
  expect shell.solid_at(each(7, -1, Int.max_value()), size: 8.0, wall: 2.0) fails :age_not_reached
  shell.grow_to(9)
  expect shell.solid_at(6, size: 8.0, wall: 2.0, fill: fill) == solid
  expect shell.solid_at(7, size: 8.0, wall: 2.0, fill: fill) != solid
}

test "a snail's solid at 300 is the same at 520, and making it leaves the snail as it was" {
  set_time_limit(300s)
  recipe = Specimen.snail.recipe()
  var snail = grown(recipe, 520)
  before = snail.mesh()
  solid = snail.solid_at(300, size: 30.0, wall: 0.8)
  expect solid == grown(recipe, 300).solid_at(300, size: 30.0, wall: 0.8)
  expect solid.mesh.faces.all(face => face.step <= 300) and snail.mesh() == before

  expect snail.solid_at(521, size: 30.0, wall: 0.8) fails :age_not_reached
  snail.grow()
  expect snail.mesh() == grown(recipe, 521).mesh()
  expect snail.solid_at(521, size: 30.0, wall: 7.5) succeeds
}

test "age 0 gives a closed solid of just the tip" {
  set_time_limit(120s)
  solid = grown(Specimen.snail.recipe(), 20).solid_at(0, 30.0, 0.8, each(Fill.all))
  expect flaw_of(solid.mesh) is none and solid.mesh.faces.all(face => face.step == 0)
}

test "a size or a wall that's out of range is refused" {
  shell = grown(square_tube(), 35)
  (nan, infinity) = (0.0 / 0.0, F64.infinity())
  for wall in [0.29, 0.299_999_999_999, 7.500_000_000_001, 7.6, 0.0, -1.0, nan, infinity] {
    expect shell.solid_at(35, 30.0, wall) fails :bad_wall
  }

  for (size, wall) in [
    (0.9, 0.1),
    (1001.0, 20.0),
    (infinity, 1.0),
    (infinity, infinity),
    (nan, 1.0),
  ] {
    expect shell.solid_at(35, size, wall) fails :bad_size
  }
}

test "the thickest wall gives a solid, at the smallest size and the largest" {
  size = each(1.0, 30.0, 1000.0)
  solid = grown(square_tube(), 35).solid_at(35, size, wall: size / 4.0, fill: each(Fill.all))
  expect flaw_of(solid.mesh) is none and size <= box_of(solid).z <= 1.05 * size
}

test "the thinnest wall gives a solid, even if rounding leaves it just short" {
  (size, wall) = each((1.0, 0.01), (1.1, 0.011), (30.0, 0.3), (1000.0, 10.0))
  expect size <= box_of(grown(needle(), 1).solid_at(1, size, wall)).z <= size + 0.2 * wall
}

test "a tip that's too fine to have any faces is refused" {
  ribs = Ribs { rhythm: Rhythm { period: 9 }, height: -0.999_999_999_999 }
  spurts = Spurts { rhythm: Rhythm { period: 9 }, pace: 1.0, flare: -0.999_999_999_999_999_9 }
  shell =
    grown(each(Recipe { ..square_tube(), ribs: [ribs] }, Recipe { ..square_tube(), spurts }), 3)
  expect shell.solid_at(0, 7.0, 1.0, each(Fill.all)) fails :not_one_piece
  expect flaw_of(shell.solid_at(3, 7.0, 1.0).mesh) is none
}

test "a shell whose neck is too fine to have any faces is refused, unless the wall joins it up" {
  set_time_limit(300s)
  recipe = Recipe {
    opening: Opening.ellipse(2.0, 2.0, 10_000),
    growth: Growth { advance: 2e5 },
    ribs: [Ribs { rhythm: Rhythm { period: 9, lasts: 2, start: 1 }, height: -0.95 }],
  }

  shell = grown(recipe, 3)
  expect shell.solid_at(3, size: 7.0, wall: 1.0) fails :not_one_piece

  // It's refused even if a hole would take one of the pieces away.
  hole = Hole { from: vec3(0.0, 0.0, 0.0), to: vec3(0.0, 0.0, 7.0), width: 1.5 }
  expect shell.solid_at(3, size: 7.0, wall: 1.0, hole: hole) fails :not_one_piece
  expect flaw_of(shell.solid_at(3, size: 4.0, wall: 1.0).mesh) is none
}
