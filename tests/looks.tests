import vectors { vec2, vec3 }
import ../shells { Color, Gland, Growth, Opening, Pigment, Recipe, Rhythm, Ribs, Spurts, grow }
import ./model/looks { looks_of }
import ./model/triangles { area_vector, corners_of }
import ./recipes { coarse_snail, round_tube }

test "a cut face has the winding, the normals and the colors of the face that it was cut from" {
  // The two glands drift opposite ways, so that most faces have three different colors.
  pigments = [(0x2040f0, 0.3), (0x10a020, -0.17)].map(((rgb, drift)) => {
    Pigment { color: Color.hex(rgb), glands: [Gland { width: 0.1, drift }], fade: 0.4 }
  })

  recipe = Recipe {
    ..coarse_snail(),
    growth: Growth {
      ..coarse_snail().growth,
      twist: each(0.0, 5.0),
      is_left_handed: each(false, true),
    },
    ribs: [Ribs { rhythm: Rhythm { period: 3 }, height: 0.2 }],
    spurts: Spurts { rhythm: Rhythm { period: 5 }, pace: 1.5 },
    pigments,
  }

  looks = looks_of(recipe, 25)
  expect looks.faults == [] and looks.whole > 100 and looks.cut > 100
}

test "the judge tells the tip from a rim point that's right in front of it" {
  (white, black) = (Color.hex(0xffffff), Color.hex(0))
  recipe = Recipe {
    opening: Opening.polygon([vec2(0.0, 0.0), vec2(4.0, 1.0), vec2(0.0, 2.0), vec2(2.0, 1.0)], 3),
    growth: Growth { advance: 1.0 },
    color: white,
    pigments: [Pigment { color: black, glands: [Gland {}] }],
  }

  vertices = grow(recipe, 0).vertices
  rim = vertices.filter(vertex => vertex.position.z == 0.0)
  expect vertices.size == 5 and rim.size == 4 and rim.all(vertex => vertex.color == black)
  expect rim.any(vertex => vertex.position == vec3(0.0, 0.0, 0.0))
  expect vertices.any(vertex => vertex.position.z < 0.0 and vertex.color == white)

  looks = looks_of(recipe, 0)
  expect looks.faults == [] and looks.whole == 4
}

// These next tests take what to expect from the shape, and not from how a normal is worked out.
test "on a smooth shell, each normal is on the outer side of its faces, cut or whole" {
  growth = Growth.coil(30, widening: 1.7, radius: 1.3, drop: 1.5)
  mesh = grow(Recipe { opening: Opening.ellipse(2.0, 2.4, 20), growth }, 70)
  for face in mesh.faces.filter(face => face.step > 1) {
    facing = area_vector(corners_of(mesh, face)).normalize() else continue
    expect face.corners.all(corner => mesh.vertices[corner].normal.dot(facing) > 0.9)
  }
}

test "the normals of a ring-shaped tube point straight away from its middle line" {
  growth = Growth.coil(12, widening: 1.0, radius: 3.0)
  mesh = grow(Recipe { opening: Opening.ellipse(2.0, 2.0, 8), growth }, 9)
  pivot = vec3(-3.0, 0.0, 0.0)
  for vertex in mesh.vertices[9..] {
    level = vec3(vertex.position.x, 0.0, vertex.position.z) - pivot
    middle = pivot + level * 3.0 / level.length()
    expect (vertex.normal - (vertex.position - middle)).length() < 1e-9
  }
}

test "a normal points straight out at the crest of a rib, and leans away from it on each side" {
  recipe = Recipe {
    ..round_tube(),
    ribs: [Ribs { rhythm: Rhythm { period: 10, start: 3 }, height: 2.0 }],
  }

  vertices = grow(recipe, 4).vertices
  for (step, lean) in [(2, -(0.5.sqrt())), (3, 0.0), (4, 0.5.sqrt())] {
    ring = vertices.filter(vertex => vertex.position.z == F64(step))
    expect ring.size == 8 and ring.all(vertex => vertex.normal.z.is_near(lean, 1e-9))
  }
}
