import vectors { vec2, vec3 }
import ../shells { Growth, Opening, Recipe, Rhythm, Ribs, Shell, Spurts, grow }
import ./model/triangles { area_vector, corners_of }
import ./recipes { rectangle }

fn horn() -> Recipe {
  Recipe {
    opening: Opening.ellipse(2.0, 1.5, 8),
    growth: Growth { advance: 0.5, widening: 1.05, turn: 6.0, drop: 0.1, twist: 2.0 },
  }
}

test "a new shell is a tip that ends in the drawn opening" {
  mesh = grow(
    Recipe { opening: Opening.polygon(rectangle(2.0, 2.0), 4), growth: Growth { advance: 1.0 } },
    0,
  )
  positions = mesh.vertices.map(vertex => vertex.position)
  expect positions.size == 5 and mesh.faces.map(face => face.step) == [0, 0, 0, 0]
  expect positions.has(vec3(0.0, 0.0, -1.0))
  expect positions.has(vec3(each(-1.0, 1.0), each(-1.0, 1.0), 0.0))
}

test "each face joins the rim of its step to the one before" {
  recipe = horn()
  mesh = grow(recipe, 10)
  expect mesh.vertices.size == 1 + 11 * 8 and mesh.faces.size == 8 + 10 * 16
  for face in mesh.faces[8..] {
    (back, front) = (recipe.rim_at(face.step - 1), recipe.rim_at(face.step))
    corners = corners_of(mesh, face)
    expect corners.all(corner => back.has(corner) or front.has(corner))
    expect corners.any(corner => back.has(corner)) and corners.any(corner => front.has(corner))
  }
}

test "the surface is closed everywhere but at the opening" {
  var edges = Set<(Int, Int)>()
  for face in grow(horn(), 10).faces {
    for i in 0..3 { edges.add((face.corners[i], face.corners[(i + 1) % 3])) }
  }

  expect edges.count(((a, b)) => not edges.has((b, a))) == 8
}

test "faces and normals point outward, whichever way it's drawn and whichever hand it has" {
  drawn = each(rectangle(2.0, 1.0), rectangle(2.0, 1.0).reversed())
  growth = Growth { advance: 1.0, is_left_handed: each(false, true) }
  mesh = grow(Recipe { opening: Opening.polygon(drawn, 12), growth }, 3)
  for face in mesh.faces {
    corners = corners_of(mesh, face)
    expect area_vector(corners).xy().dot((corners[0] + corners[1] + corners[2]).xy()) > 0.0
    expect face.corners.all(i => mesh.vertices[i].normal.dot(area_vector(corners)) > 0.0)
  }
}

test "an age has one mesh, however it's reached" {
  var shell = Shell(horn())
  for age in 0..6 {
    expect shell.age() == age and shell.mesh() == grow(horn(), age)
    shell.grow()
  }

  shell.grow_to(2)
  expect shell.age() == 6 and shell.mesh_at(7) is none
  for age in 0..=6 { expect shell.mesh_at(age) == grow(horn(), age) }
}

test "an opening that reaches past its pivot is pressed flat there" {
  growth = Growth.coil(12, widening: 1.0, radius: 1.0)
  rim = Recipe { opening: Opening.polygon(rectangle(6.0, 2.0), 4), growth }.rim_at(0)
  expect rim.map(point => point.x.round_to(9)) == [-0.95, 0.0, 3.0, 3.0, 0.0, -0.95]
}

test "a shell that would outgrow its numbers stops, and keeps what it has" {
  recipe = Recipe { ..horn(), growth: Growth { advance: 1.0, widening: 10_000.0 } }
  var shell = Shell(recipe)
  expect shell.grow_to(100) fails :too_large
  expect shell.grow() fails :too_large
  expect shell.age() == 6 and shell.mesh() == grow(recipe, 6)
  expect Shell(Recipe {
    ..horn(),
    growth: Growth { advance: 1e300, widening: 1e300 },
  }) fails :too_large
}

test "steps that are too fine or too coarse for the opening are refused" {
  expect Shell(Recipe { ..horn(), growth: Growth { advance: each(1e-9, 1e9) } }) fails :too_fine
}

test "a coil whose advance doesn't fit in a float is refused" {
  huge = Growth.coil(4, widening: 1.0, radius: F64.max_value())
  tiny = Growth.coil(400, widening: 1.0, radius: 5e-324)
  expect Shell(Recipe { ..horn(), growth: huge }) fails :too_large
  expect Shell(Recipe { ..horn(), growth: tiny }) fails :too_fine
}

test "each limit is just where the notes put it" {
  // The opening reaches 1 from its middle, and that's also its girth.
  square = Opening.polygon(rectangle(2.0, 2.0), 4)
  expect Shell(Recipe { opening: square, growth: Growth { advance: 1.01e-7 } }) succeeds
  expect Shell(Recipe { opening: square, growth: Growth { advance: 0.99e-7 } }) fails :too_fine

  long = Recipe { opening: square, growth: Growth { advance: 1.0 } }
  expect long.rim_at(9_900_000) succeeds
  expect long.rim_at(10_100_000) fails :too_fine

  ribs = [Ribs { rhythm: Rhythm { period: 1 }, height: -0.9 }]
  expect Recipe { ..long, ribs }.rim_at(990_000) succeeds
  expect Recipe { ..long, ribs }.rim_at(1_010_000) fails :too_fine

  huge = Recipe { opening: Opening.ellipse(1e28, 1e28), growth: Growth { advance: 1e28 } }
  expect huge.rim_at(99) succeeds
  expect huge.rim_at(101) fails :too_large

  spurts = Spurts { rhythm: Rhythm { period: 2 }, pace: 2.0 }
  expect Shell(Recipe { ..long, growth: Growth { advance: 1.0, turn: 45.0 }, spurts }) succeeds
  expect Shell(Recipe {
    ..long,
    growth: Growth { advance: 1.0, turn: 45.01 },
    spurts,
  }) fails :turns_too_fast
}

test "a rim that doubles back at the pillar still has unit normals" {
  // The peak's two neighbors are level with each other, so they're pressed onto one point.
  corners = [(-6.0, -1.0), (6.0, -1.0), (6.0, 0.0), (-4.0, 0.0), (-5.0, 1.0), (-6.0, 0.0)]
  recipe = Recipe {
    opening: Opening.polygon(corners.map(((x, y)) => vec2(x, y)), 3),
    growth: Growth.coil(12, widening: 1.0, radius: 1.0),
  }

  expect grow(recipe, 3).vertices.all(vertex => vertex.normal.length().is_near(1.0, 1e-9))
}

test "a left-handed horn has the faces of the right-handed one, mirrored" {
  left = Recipe { ..horn(), growth: Growth { ..horn().growth, is_left_handed: true } }
  (mesh, mirrored) = (grow(horn(), 5), grow(left, 5))
  expect mirrored.faces.size == mesh.faces.size
  for face in mesh.faces {
    corners = corners_of(mesh, face).map(point => vec3(point.x, point.y, -point.z))
    expect mirrored.faces.any(other => corners.all(point => corners_of(mirrored, other).has(point)))
  }
}
