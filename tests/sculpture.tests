import vectors { vec3 }
import ../shells { Growth, Opening, Recipe, Rhythm, Ribs, Shell, Spines, Spurts, grow }
import ./model/trimming { judge }
import ./recipes { rectangle, round_tube }

fn coiled_tube() -> Recipe {
  Recipe { ..round_tube(), growth: Growth.coil(11, widening: 1.6, radius: 1.0, drop: 1.4) }
}

// Returns how far one point of the rim is from the tube's middle, at each of the first steps.
fn radii(recipe: Recipe, point: Size, steps: Size) -> List<F64> {
  var found = List<F64>()
  for step in 0..steps {
    found.push(recipe.rim_at(step)[point].xy().length().round_to(9))
  }

  found
}

test "ribs swell the whole rim on each beat" {
  recipe = Recipe {
    ..round_tube(),
    ribs: [Ribs { rhythm: Rhythm { period: 4, lasts: 3, start: 1 }, height: 0.2 }],
  }

  expect radii(recipe, each(0..8), 7) == [1.0, 1.1, 1.2, 1.1, 1.0, 1.1, 1.2]
}

test "grooves and ribs combine" {
  ribs = [
    Ribs { rhythm: Rhythm { period: 2 }, height: -0.5 },
    Ribs { rhythm: Rhythm { period: 3 }, height: 0.2 },
  ]
  expect radii(Recipe { ..round_tube(), ribs }, 0, 4) == [0.6, 1.0, 0.5, 1.2]
}

test "a spurt takes longer steps, flares, and falls back" {
  spurts = Spurts { rhythm: Rhythm { period: 4, lasts: 2, start: 2 }, pace: 3.0, flare: 0.4 }
  recipe = Recipe { ..round_tube(), spurts }
  expect radii(recipe, 0, 7) == [1.0, 1.0, 1.1, 1.4, 1.0, 1.0, 1.1]
  for step, z in [0.0, 1.0, 4.0, 7.0, 8.0, 9.0, 12.0] { expect recipe.rim_at(step)[0].z == z }
}

test "a spurt widens and turns as that many plain steps would" {
  hurried = Recipe { ..coiled_tube(), spurts: Spurts { rhythm: Rhythm { period: 1 }, pace: 2.0 } }
  expect hurried.rim_at(5)[0] == coiled_tube().rim_at(10)[0]
}

test "a spurt that would turn more than a quarter in one step is refused" {
  recipe = Recipe { ..coiled_tube(), spurts: Spurts { rhythm: Rhythm { period: 9 }, pace: 3.0 } }
  expect Shell(recipe) fails :turns_too_fast
}

test "ribs and lips are trimmed, and trim the next turn" {
  verdict = judge(
    Recipe {
      ..coiled_tube(),
      ribs: [Ribs { rhythm: Rhythm { period: 3 }, height: 0.3 }],
      spurts: Spurts { rhythm: Rhythm { period: 7, lasts: 2, start: 3 }, pace: 2.5, flare: 0.4 },
    },
    18,
  )

  expect verdict.intruding == 0 and verdict.missing == 0 and verdict.trimmed > 50
}

test "a spine grows to its length and back, and tapers to each side across the rim's start" {
  spines = Spines {
    rhythm: Rhythm { period: 5, lasts: 3, start: 1 },
    place: each(0.0, 0.99),
    width: 0.5,
    length: 2.0,
  }

  recipe = Recipe { ..round_tube(), spines: [spines] }
  expect radii(recipe, 0, 5) == [1.0, 1.5, 3.0, 1.5, 1.0]
  expect radii(recipe, each(2..7), 5) == [1.0, 1.0, 1.0, 1.0, 1.0]

  side = each(1, 7)
  expect (recipe.rim_at(2)[side] - round_tube().rim_at(2)[side] - vec3(0.5, 0.0, 0.0)).length()
    < 1e-9
}

test "a spine with no width still has its full length" {
  spines = Spines { rhythm: Rhythm { period: 2 }, place: 0.3, width: 0.0, length: 2.0 }
  expect radii(Recipe { ..round_tube(), spines: [spines] }, 2, 2) == [3.0, 1.0]
}

test "a spine points out of a corner, whichever way the opening was drawn" {
  opening = Opening.polygon(each(rectangle(2.0, 2.0), rectangle(2.0, 2.0).reversed()), 4)
  spines = Spines { rhythm: Rhythm { period: 1 }, place: 0.25, width: 0.1, length: 2.0.sqrt() }
  tip = Recipe { ..round_tube(), opening, spines: [spines] }.rim_at(0)[1]
  expect (tip.xy() - opening.points[1] * 2).length() < 1e-9
}

test "an old spine pierces the next turn, which is cut to fit around it" {
  smooth = Recipe { ..round_tube(), growth: Growth.coil(11, widening: 1.0, radius: 3.0, drop: 2.5) }
  spines = Spines { rhythm: Rhythm { period: 100, start: 3 }, place: 0.75, width: 0.0, length: 4.0 }
  recipe = Recipe { ..smooth, spines: [spines] }
  verdict = judge(recipe, 16)
  expect verdict.intruding == 0 and verdict.missing == 0 and verdict.trimmed > 0
  expect judge(smooth, 16).trimmed == 0
  expect grow(recipe, 16).vertices.map(vertex => vertex.position).has(recipe.rim_at(3)[6])
}

test "the very last step that a Size can name is refused like any other that's too far" {
  recipe = Recipe { ..round_tube(), spurts: Spurts { rhythm: Rhythm { period: 2 }, pace: 2.0 } }
  expect recipe.rim_at(1 << 56) fails :too_fine
}
