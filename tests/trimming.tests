import vectors { vec2 }
import ../shells { Growth, Opening, Recipe, Rhythm, Ribs, Spurts, grow }
import ./model/triangles { area_vector, corners_of, distance_to }
import ./model/trimming { judge }
import ./recipes { coarse_snail, rectangle }

fn area_of_steps(recipe: Recipe, first: Size, last: Size) -> F64 {
  mesh = grow(recipe, last)
  var area = 0.0
  for face in mesh.faces {
    if face.step >= first { area += area_vector(corners_of(mesh, face)).length() }
  }

  area
}

test "a snail loses just what's inside its older turns" {
  verdict = judge(
    Recipe {
      ..coarse_snail(),
      growth: Growth { ..coarse_snail().growth, is_left_handed: each(false, true) },
    },
    22,
  )
  expect verdict.intruding == 0 and verdict.missing == 0
  expect verdict.kept > 500 and verdict.trimmed > 50
}

test "a long shell is trimmed against turns that are many steps older" {
  steps = each(31, 64, 150)
  growth = Growth.coil(steps, widening: 1.7, radius: 1.3, drop: each(1.5, 0.0, -0.7))
  verdict = judge(Recipe { ..coarse_snail(), growth }, steps * 2 + 20)
  expect verdict.intruding == 0 and verdict.missing == 0 and verdict.trimmed > steps
}

test "a turn is trimmed against all the turns that it reaches, and not just the last" {
  // Every third turn swells, and stands out through the two turns that follow.
  recipe = Recipe {
    opening: Opening.ellipse(2.0, 2.4, 7),
    growth: Growth.coil(25, widening: 1.05, radius: 3.0, drop: 0.4),
    ribs: [Ribs { rhythm: Rhythm { period: 75, lasts: 25 }, height: 1.2 }],
  }

  verdict = judge(recipe, 130)
  expect verdict.intruding == 0 and verdict.missing == 0 and verdict.trimmed > 1000
}

test "a long face is cut by each of the many small ones that it crosses" {
  // The first turn takes 64 ribbed steps, and each later one takes 8.
  recipe = Recipe {
    opening: Opening.ellipse(2.0, 2.4, 16),
    growth: Growth.coil(64, widening: 2.0, radius: 1.3, drop: 1.0),
    ribs: [Ribs { rhythm: Rhythm { period: 2 }, height: 0.15 }],
    spurts: Spurts { rhythm: Rhythm { period: 100, lasts: 100, start: 64 }, pace: 8.0 },
  }

  verdict = judge(recipe, 72)
  expect verdict.intruding == 0 and verdict.missing == 0 and verdict.trimmed > 100
}

test "a ribbed shell with a fine rim loses just what's inside its older turns" {
  set_time_limit(120s)
  ribs = [Ribs { rhythm: Rhythm { period: 2 }, height: 0.3 }]
  verdict = judge(Recipe { ..coarse_snail(), opening: Opening.ellipse(2.0, 2.4, 500), ribs }, 20, 9)
  expect verdict.intruding == 0 and verdict.missing == 0 and verdict.trimmed > 500
}

test "a shell is trimmed alike at any size" {
  scale = each(1e-20, 1e-6, 1e6, 1e20)
  recipe = Recipe {
    opening: Opening.ellipse(2.0 * scale, 2.4 * scale, 7),
    growth: Growth.coil(9, widening: 1.7, radius: 1.3 * scale, drop: 1.5 * scale),
  }

  expect judge(recipe, 22) == judge(coarse_snail(), 22)
}

test "turns that don't touch lose nothing" {
  recipe = Recipe {
    ..coarse_snail(),
    growth: Growth.coil(9, widening: 1.1, radius: 2.0, drop: 4.0),
  }

  expect grow(recipe, 22).faces.size == 7 + 22 * 14
}

test "a turn that lies right on an older one adds nothing" {
  opening = each(Opening.ellipse(2.0, 2.0, 7), Opening.polygon(rectangle(2.0, 2.0), 8))
  mesh = grow(Recipe { opening, growth: Growth.coil(12, widening: 1.0, radius: 3.0) }, 30)
  expect mesh.faces.last()?.step == 12
}

test "a turn adds nothing on an older one, even in a very wide hoop" {
  growth = Growth.coil(12, widening: 1.0, radius: 1e6)
  expect grow(Recipe { opening: Opening.ellipse(2.0, 2.0, 7), growth }, 30).faces.last()?.step == 12
}

test "a turn adds nothing on an older one, even where the pillar has pressed it to a fin" {
  // The arrowhead's barbs reach past the pivot, so their two sides are pressed together.
  arrowhead = [vec2(0.0, 0.0), vec2(4.0, 1.0), vec2(0.0, 2.0), vec2(2.0, 1.0)]
  growth = Growth.coil(12, widening: 1.0, radius: 1.0)
  expect grow(Recipe { opening: Opening.polygon(arrowhead, 24), growth }, 30).faces.last()?.step
    == 12
}

test "a fin that half covers an older one is trimmed at any size" {
  scale = each(1e-29, 1.0, 1e28)
  arrowhead = [vec2(0.0, 0.0), vec2(4.0, 1.0), vec2(0.0, 2.0), vec2(2.0, 1.0)]
  opening = Opening.polygon(arrowhead.map(corner => corner * scale), 24)
  growth = Growth.coil(12, widening: 1.0, radius: scale, drop: 0.1 * scale)
  verdict = judge(Recipe { opening, growth }, 26)
  expect verdict.intruding == 0 and verdict.missing == 0 and verdict.trimmed > 100
}

test "a square tube that sinks by a quarter of its height shows just that much more of its sides" {
  opening = Opening.polygon(rectangle(2.0, 2.0), 4)
  recipe = Recipe { opening, growth: Growth.coil(4, widening: 1.0, radius: 3.0, drop: 0.5) }

  // Seen from above it's a square frame, whose sides are 2 and 4 times the root of 2 long.
  sides = 6.0 * 2.0.sqrt() * 2.0
  floor = (area_of_steps(recipe, 1, 1) - sides) / 2.0
  expect area_of_steps(recipe, 6, 6).is_near(sides / 4.0 + floor, 1e-6)
}

test "trimming leaves no vertex that no face uses" {
  mesh = grow(coarse_snail(), 22)
  expect Set.of(mesh.faces.flat_map(face => face.corners)).size == mesh.vertices.size
}

test "faces that meet at a point of a rim share its vertex, even if they're cut" {
  vertices = grow(coarse_snail(), 22).vertices
  for point in coarse_snail().rim_at(each(0..=22)) {
    expect vertices.count(vertex => vertex.position == point) <= 1
  }
}

test "a face that lies flat across an older opening, between two of its rings, is trimmed" {
  // The width and the groove are worked out to put the inner side of step 14 in the plane of rim 3,
  // and the rib makes that rim reach past it.
  recipe = Recipe {
    opening: Opening.polygon(rectangle(2.0 * 0.7498300342764946, 1.5), 3),
    growth: Growth.coil(12, widening: 10.0, radius: 1.0),
    ribs: [(3, 5.0), (14, -0.46614970718282145)].map(((start, height)) => {
      Ribs { rhythm: Rhythm { period: 100, start }, height }
    }),
  }

  (back, front, old_rim) = (recipe.rim_at(13), recipe.rim_at(14), recipe.rim_at(3))
  point = front[0] * 0.45 + front[front.size - 1] * 0.45 + back[0] * 0.1
  expect distance_to(point, [old_rim[0], old_rim[1], old_rim[2]]) < 1e-12

  mesh = grow(recipe, 14)
  expect mesh.faces.all(face => distance_to(point, corners_of(mesh, face)) > 1e-6)
}

test "a face whose middle is right under an older rim stays" {
  // The grooves let step 6 pass through the gap of the C, and the turn is worked out to put the
  // middle of one of its faces in the plane of rim 1.
  corners = [(0, 0), (4, 0), (4, 1), (1, 1), (1, 3), (4, 3), (4, 4), (0, 4)]
  recipe = Recipe {
    opening: Opening.polygon(corners.map(((x, y)) => vec2(F64(x), F64(y))), 3),
    growth: Growth { advance: 4.0, turn: 83.34097543604818 },
    ribs: [5, 6].map(start => Ribs { rhythm: Rhythm { period: 100, start }, height: -0.9 }),
  }

  expect judge(recipe, 6).missing == 0
}

test "a twisted band that folds over at the pillar is trimmed like any other" {
  recipe = Recipe {
    opening: Opening.polygon(rectangle(2.0, 2.0), 3),
    growth: Growth { ..Growth.coil(5, widening: 1.0, radius: 0.5, drop: 1.0), twist: 7.5 },
    spurts: Spurts { rhythm: Rhythm { period: 3, start: 1 }, pace: 1.2, flare: 0.25 },
  }

  verdict = judge(recipe, 14)
  expect verdict.intruding == 0 and verdict.missing == 0
}
