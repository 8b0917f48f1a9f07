import vectors { vec2 }
import ../shells { Color, Gland, Growth, Opening, Pigment, Recipe, Rhythm, Shell, Waves, grow }
import ./draws { Notch }
import ./model/looks { ring_colors }
import ./model/stains { colors_of, levels }
import ./recipes { round_tube }

fn black_tube(pigments: List<Pigment>) -> Recipe {
  Recipe { ..round_tube(), color: Color.hex(0), pigments }
}

// Returns the amount of red at each point of a ring.
fn reds(recipe: Recipe, step: Size) -> List<u8> {
  vertices = grow(recipe, step).vertices
  recipe.rim_at(step).map(point => {
    vertices.first_where(vertex => vertex.position == point)?.color.red else panic("it's trimmed")
  })
}

const red = Color.hex(0xf00000)

// It puts pigment on one point, in step 0 only.
const dab = Gland { width: 0.0, rhythm: Rhythm { period: 1000 } }

test "a steady gland draws a stripe, even across the rim's start" {
  recipe = black_tube([Pigment { color: red, glands: [Gland { width: 0.3 }] }])
  expect reds(recipe, each(0, 5)) == [240, 240, 0, 0, 0, 0, 0, 240]
}

test "a gland with a rhythm draws bands" {
  recipe =
    black_tube([Pigment { color: red, glands: [Gland { rhythm: Rhythm { period: 3, start: 1 } }] }])
  expect reds(recipe, each(1, 4)) == List<u8>.filled(8, 240)
  expect reds(recipe, each(0, 2, 3)) == List<u8>.filled(8, 0)
}

test "copies are evenly spaced, and drift together" {
  recipe =
    black_tube([Pigment { color: red, glands: [Gland { width: 0.0, copies: 2, drift: -0.125 }] }])
  expect reds(recipe, 0) == [240, 0, 0, 0, 240, 0, 0, 0]
  expect reds(recipe, 1) == [0, 0, 0, 240, 0, 0, 0, 240]
}

test "a gland that's too narrow to reach a point colors the nearest one" {
  recipe =
    black_tube([Pigment { color: red, glands: [Gland { place: each(0.05, 0.95), width: 0.01 }] }])
  expect reds(recipe, 0) == [240, 0, 0, 0, 0, 0, 0, 0]
}

test "a copy that's halfway across the rim's last side isn't lost" {
  glands = [Gland { place: 0.15, width: 0.0, copies: 5 }]
  recipe = Recipe {
    ..black_tube([Pigment { color: red, glands }]),
    opening: Opening.ellipse(2.0, 2.0, 10),
  }

  ring = reds(recipe, 0)
  expect ring[9] == 240 or ring[0] == 240
}

test "a stripe whose edges are on points of the rim is the same on both sides" {
  glands = [Gland { width: 0.5 }]
  recipe = Recipe {
    ..black_tube([Pigment { color: red, glands }]),
    opening: Opening.ellipse(2.2, 1.7),
  }

  ring = reds(recipe, 0)
  expect ring[1..] == ring[1..].reversed()
}

test "a stripe that stops just short of a point leaves it clean" {
  recipe = black_tube([Pigment { color: red, glands: [Gland { width: 0.25 - 1e-7 }] }])
  expect reds(recipe, 0) == [240, 0, 0, 0, 0, 0, 0, 0]
}

test "far more copies than points cover the rim, and take no longer" {
  recipe = black_tube([Pigment { color: red, glands: [Gland { width: 0.0, copies: 1 << 54 }] }])
  expect reds(recipe, 1) == List<u8>.filled(8, 240)
}

test "pigment spreads both ways along the rim" {
  recipe = black_tube([Pigment { color: red, glands: [dab], spread: 1.0, fade: 0.0 }])
  expect reds(recipe, 1) == [80, 80, 0, 0, 0, 0, 0, 80]
  expect reds(recipe, 60) == List<u8>.filled(8, 30)
}

test "pigment fades from ring to ring" {
  recipe = black_tube([Pigment { color: red, glands: [dab], fade: 0.5 }])
  for step, expected in [240, 120, 60, 30] { expect reds(recipe, step)[0] == expected }
}

test "a later pigment covers an earlier one" {
  over = Pigment { color: Color.hex(0x100000), glands: [dab], fade: 0.5 }
  recipe = black_tube([Pigment { color: red, glands: [Gland {}] }, over])
  expect reds(recipe, 0)[..2] == [16, 240] and reds(recipe, 1)[..2] == [128, 240]
}

test "a pigment with no source colors nothing" {
  expect grow(black_tube([Pigment { color: red, spread: 0.5, fade: 0.1 }]), 5)
    == grow(black_tube([]), 5)
}

test "a vertex made by trimming has the color of the stripe that it's in" {
  // The inner half of the rim, which is all that the older turn reaches, is red.
  recipe = Recipe {
    ..black_tube([Pigment { color: red, glands: [Gland { place: 0.5, width: 0.6 }] }]),
    growth: Growth.coil(9, widening: 2.0, radius: 2.2),
  }

  var shell = Shell(recipe)
  shell.grow_to(13)
  before = shell.vertices().size
  shell.grow()
  rims = recipe.rim_at(13) + recipe.rim_at(14)
  cut = shell.vertices()[before..].filter(vertex => not rims.has(vertex.position))
  expect cut.size > 0 and cut.all(vertex => vertex.color == red)
}

fn wavy(chance: F64, seed: Int) -> Recipe {
  black_tube([Pigment { color: red, waves: Waves { chance, seed } }])
}

test "a wave colors one point, and then its neighbors" {
  recipe = wavy(0.01, 3)
  var step = 0
  while not reds(recipe, step).has(240) { step += 1 }
  start = reds(recipe, step).find(240) else panic("it was just seen")
  expect reds(recipe, step).count(level => level > 0) == 1

  next = reds(recipe, step + 1)
  expect next[start] == 0 and next[(start + 1) % 8] == 240 and next[(start + 7) % 8] == 240
}

test "waves depend on their chance and their seed alone" {
  expect grow(wavy(0.3, 1), 30) == grow(wavy(0.3, 1), 30)
  expect grow(wavy(0.3, 1), 30) != grow(wavy(0.3, 2), 30)
  expect grow(wavy(0.0, 1), 30) == grow(black_tube([]), 30)
}

fn has_model_colors(recipe: Recipe, last: Size) -> Bool {
  expected = colors_of(recipe, last)
  for step, ring in ring_colors(recipe, last) {
    for i, color in ring {
      // A half is for rounding to a byte, and the rest is for keeping amounts in millionths.
      if not ((levels(color) - expected[step][i]).max_abs_component() <= 0.52) { return false }
    }
  }

  true
}

data GlandDials { place: Notch, width: Notch, copies: Notch, drift: Notch, rest: Notch }

data PigmentDials {
  color: Color,
  glands: (GlandDials?, GlandDials?),
  waves: (Notch, Int)?,
  spread: Notch,
  fade: Notch,
}

fn pigment_of(dials: PigmentDials) -> Pigment {
  Pigment {
    color: dials.color,
    glands: [dials.glands.0, dials.glands.1].filter_map(gland => gland.map(gland_of)),
    waves: dials.waves.map(((chance, seed)) => Waves { chance: 0.03 * F64(chance), seed }),
    spread: F64(dials.spread) / 4.0,
    fade: F64(dials.fade * dials.fade) / 16.0,
  }
}

// The place isn't round, since this model is in floats. A test in whole numbers has the ties.
fn gland_of(dials: GlandDials) -> Gland {
  Gland {
    place: 0.01234 + 0.23 * F64(dials.place),
    width: 0.07 * F64(dials.width),
    copies: 1 + dials.copies,
    drift: 0.61 * F64(dials.drift - 2),
    rhythm: Rhythm { period: 2 + 3 * dials.rest, lasts: 2, start: dials.rest },
  }
}

test "every ring has the model's colors, on a rim whose points are unevenly spaced" (
  ground: Color,
  under: PigmentDials,
  over: PigmentDials,
) {
  corners = [vec2(0.0, 0.0), vec2(5.0, 0.0), vec2(5.0, 0.3), vec2(4.1, 0.5), vec2(0.0, 2.0)]
  recipe = Recipe {
    ..black_tube([pigment_of(under), pigment_of(over)]),
    opening: Opening.polygon(corners, 7),
    color: ground,
  }

  expect has_model_colors(recipe, 20)
}

type Points = Int where 3 <= it <= 24
type HalfSides = Int where 0 <= it <= 48

// Everything is a whole number of half sides here, so middles and edges are often on a tie.
test "a gland colors just the points that it reaches or is nearest to, ties included" (
  points: Points,
  place: HalfSides,
  half_width: Notch,
  more_copies: Notch,
  drift: Notch,
) {
  (around, copies) = (2 * points, 1 + more_copies)
  gland = Gland {
    place: F64(place % around) / F64(around),
    width: F64(min(2 * half_width, around)) / F64(around),
    copies,
    drift: F64(drift - 2) / F64(around),
  }

  pigments = [Pigment { color: red, glands: [gland] }]
  recipe = Recipe { ..black_tube(pigments), opening: Opening.ellipse(2.0, 2.0, points) }
  for step, ring in ring_colors(recipe, 2 * around) {
    for i, color in ring {
      // Multiplying by `copies` keeps the distance between two of them whole.
      past = ((2 * i - place - (drift - 2) * step) * copies).floor_mod(around)
      expect (color == red) == (min(past, around - past) <= max(half_width, 1) * copies)
    }
  }
}

test "pigment keeps to the model for hundreds of steps" {
  gland = Gland {
    place: 0.01234,
    width: 0.1,
    drift: 0.013,
    rhythm: Rhythm { period: 37, lasts: 5 },
  }

  waves = Waves { chance: 0.01, seed: 5 }
  recipe = black_tube([Pigment { color: red, glands: [gland], waves, spread: 0.3, fade: 0.1 }])
  expect has_model_colors(recipe, 500)
}

test "a gland that drifts by whole turns stays where it is" {
  recipe = black_tube([
    Pigment { color: red, glands: [Gland { place: 0.25, width: 0.0, drift: each(1.0, -1e300) }] },
  ])
  expect reds(recipe, 3) == [0, 0, 240, 0, 0, 0, 0, 0]
}
