// Compares `rim_at` with the model, with every kind of setting at work at once.

import vectors { vec2 }
import ../shells { Growth, Opening, Point, Recipe, Rhythm, Ribs, Spines, Spurts, Vector }
import ./draws { Notch }
import ./model/rims { rims_of }
import ./recipes { rectangle }

type SignedNotch = Int where -4 <= it <= 4
type Beats = (Notch, Notch, Notch)

data Path { advance: Notch, widening: Notch, turn: Notch, drop: SignedNotch, twist: SignedNotch }

fn rhythm_of(beats: Beats) -> Rhythm {
  (extra, rest, start) = beats
  Rhythm { period: 1 + extra + rest, lasts: 1 + extra, start }
}

fn follows_the_model(recipe: Recipe, last: Size) -> Bool {
  for step, expected in rims_of(recipe, last) {
    rim = recipe.rim_at(step)
    if rim.size != expected.size { return false }
    for i, point in expected {
      if not (rim[i] - point).length().is_near(0.0, 1e-9 * (1.0 + point.length())) { return false }
    }
  }

  true
}

test "every rim is where the model puts it" (
  path: Path,
  is_left_handed: Bool,
  is_clockwise: Bool,
  ribs: (Beats, SignedNotch)?,
  spines: (Beats, Notch, Notch)?,
  spurts: (Beats, Notch, SignedNotch)?,
) {
  corners = [vec2(0.0, 0.0), vec2(3.1, 1.0), vec2(0.2, 2.3), vec2(1.1, 1.0)]
  var recipe = Recipe {
    opening: Opening.polygon(if is_clockwise { corners.reversed() } else { corners }, 9),
    growth: Growth {
      advance: 0.1 + 0.3 * F64(path.advance),
      widening: 1.0 + 0.03 * F64(path.widening),
      turn: 7.5 * F64(path.turn),
      drop: 0.1 * F64(path.drop),
      twist: 11.0 * F64(path.twist),
      is_left_handed,
    },
    spurts: spurts.map(((beats, pace, flare)) => {
      Spurts { rhythm: rhythm_of(beats), pace: 1.0 + 0.5 * F64(pace), flare: 0.2 * F64(flare) }
    }),
  }

  if ribs is some((beats, height)) {
    recipe.ribs.push(Ribs { rhythm: rhythm_of(beats), height: 0.2 * F64(height) })
  }

  if spines is some((beats, place, width)) {
    rhythm = rhythm_of(beats)
    recipe.spines.push(Spines {
      rhythm,
      place: F64(place) / 4.0,
      width: F64(width) / 4.0,
      length: 1.5,
    })
  }

  expect follows_the_model(recipe, 12)
}

test "several rows of ribs and spines combine with a twist, a pillar and spurts" {
  rhythm = Rhythm { period: 7, lasts: 5, start: 1 }
  recipe = Recipe {
    opening: Opening.ellipse(4.0, 3.0, 17),
    growth: Growth { ..Growth.coil(20, widening: 2.0, radius: 1.0, drop: 1.5), twist: 9.0 },
    ribs: [Ribs { rhythm, height: 0.3 }, Ribs { rhythm: Rhythm { period: 2 }, height: -0.1 }],
    spines: [
      Spines { rhythm, place: 0.1, width: 0.4, length: 2.0 },
      Spines { rhythm: Rhythm { period: 3 }, place: 0.2, width: 0.3, length: 1.0 },
    ],
    spurts: Spurts { rhythm: Rhythm { period: 4, lasts: 3 }, pace: 2.5, flare: 0.2 },
  }

  expect follows_the_model(recipe, 100)
}

test "a spurt twists the opening as that many plain steps would" {
  plain = Recipe {
    opening: Opening.polygon(rectangle(2.0, 1.0), 4),
    growth: Growth { advance: 1.0, twist: 10.0 },
  }

  hurried = Recipe { ..plain, spurts: Spurts { rhythm: Rhythm { period: 1 }, pace: 3.0 } }
  expect hurried.rim_at(2) == plain.rim_at(6)
}

// Trimming relies on this. It looks only at the rims, and not at how the pillar is worked out.
test "no point of a rim moves backward, even at the pillar in a spurt" {
  recipe = Recipe {
    opening: Opening.polygon(rectangle(40.0, 2.0), 4),
    growth: Growth { advance: 0.2, widening: each(1.0, 1.1, 1.5), turn: each(1.0, 22.5) },
    spurts: Spurts { rhythm: Rhythm { period: 2 }, pace: each(1.0, 4.0) },
  }

  for step in 1..5 {
    (back, front) = (recipe.rim_at(step - 1), recipe.rim_at(step))
    for (rim, other, side) in [(back, front, 1.0), (front, back, -1.0)] {
      forward = (rim[3] - rim[0]).cross(rim[3] - rim[2]) * side
      expect other.all(point => (point - rim[0]).dot(forward) > 0.0)
    }
  }
}

fn horn(width: F64) -> Recipe {
  Recipe {
    opening: Opening.ellipse(width, width),
    growth: Growth { advance: 1.0, widening: 1.1, turn: 5.0 },
    spurts: Spurts { rhythm: Rhythm { period: 30, start: 25 }, pace: 10.0 },
  }
}

// Returns a round opening's rim in the drawing's units. Its top and bottom are never pressed.
fn as_drawn(recipe: Recipe, step: Size) -> List<Point> {
  rim = recipe.rim_at(step)
  middle = rim[24].mix(rim[72], 0.5)
  outward = rim[0] - middle
  rim.map(point => {
    vec2((point - middle).dot(outward) / outward.length(), point.y - middle.y)
      * (recipe.opening.points[0].x / outward.length())
  })
}

fn is_whole(recipe: Recipe, step: Size) -> Bool {
  rim = as_drawn(recipe, step)
  every i in 0..rim.size { (rim[i] - recipe.opening.points[i]).length() < 1e-9 }
}

data Plane { point: Vector, facing: Vector }

// The rim runs counterclockwise.
fn plane_of(rim: [Vector]) -> Plane {
  var facing = Vector.zero()
  for i in 2..rim.size { facing += (rim[i - 1] - rim[0]).cross(rim[i] - rim[0]) }
  Plane { point: rim[0], facing: facing / facing.length() }
}

fn Plane.lead_of(self, point: Vector) -> F64 { (point - @point).dot(@facing) }

test "a horn that's well clear of moving backward is round, before its spurts and in them" {
  expect is_whole(horn(10.0), each(0..=60))
  expect horn(10.0).rim_at(0)[48].x.is_near(-5.0, 1e-9)
}

test "a wider horn is pressed only in its spurts, and never moves backward" {
  (wide, step) = (horn(18.0), each(0..=60))
  expect is_whole(wide, step) == (step != 25 and step != 55)
  expect -7.15 <= as_drawn(wide, 25)[48].x <= -6.42
  behind = plane_of(wide.rim_at(step))
  expect wide.rim_at(step + 1).all(point => behind.lead_of(point) > 0.0)
}

// Returns where the pillar is, if it presses several points of a round opening onto one flat.
fn flat_of(recipe: Recipe, step: Size) -> F64? {
  xs = as_drawn(recipe, step).map(point => point.x.round_to(4))
  if xs[47] == xs[48] == xs[49] { xs[48] } else { none }
}

test "a coil that widens slowly has an even pillar through its spurts" {
  recipe = Recipe {
    opening: Opening.ellipse(4.0, 4.0),
    growth: Growth.coil(100, widening: 1.75, radius: 1.0),
    spurts: Spurts { rhythm: Rhythm { period: 10, start: 5 }, pace: 3.0 },
  }

  expect flat_of(recipe, each(0..=10)) == -0.9342
}

test "a horn that widens quickly is pressed farther in a spurt than in the steps around it" {
  step = each(0..=26)
  expect flat_of(horn(30.0), step) == if step == 25 { -6.4281 } else { -9.8367 }
}

test "a clam that widens quickly is round" {
  clam = Recipe {
    opening: Opening.ellipse(2.0, 2.0),
    growth: Growth.coil(16, widening: 10_000.0, radius: 1.5),
  }

  expect is_whole(clam, each(0..=16)) and clam.rim_at(0)[48].x.is_near(-1.0, 1e-9)
}

// A wide slot that reaches past its pivot. Its first point is under its middle.
fn slot(growth: Growth, spurts: Spurts?) -> Recipe {
  half_width = 1.1 * growth.advance / growth.turn.to_radians()
  corners = [(0.0, -0.1), (1.0, -0.1), (1.0, 0.1), (-1.0, 0.1), (-1.0, -0.1)]
  opening = Opening.polygon(corners.map(((x, y)) => vec2(x, y) * half_width), 400)
  Recipe { opening, growth, spurts }
}

// Returns where the slot's floor would be at `x` if nothing were pressed, going by its outer half.
fn unpressed(slot: Recipe, rim: [Vector], x: F64) -> Vector {
  rim[0].mix(rim[1], x / slot.opening.points[1].x)
}

// This knows nothing of the pillar. It only asks whether a point would pass the rim before.
test "a point stays as drawn unless it would nearly move backward, and none does" (
  path: Path,
  spurts: (Beats, Notch)?,
) {
  growth = Growth {
    advance: 0.1 + 0.3 * F64(path.advance),
    widening: [1.0, 1.01, 1.1, 1.5, 2.0][path.widening],
    turn: [0.1, 2.0, 9.0, 15.0, 22.5][path.turn],
    drop: 0.1 * F64(path.drop),
  }

  recipe = slot(growth, spurts.map(((beats, pace)) => {
    Spurts { rhythm: rhythm_of(beats), pace: 1.0 + 0.75 * F64(pace) }
  }))

  for step in 0..=8 {
    // Step 0 counts as an ordinary step.
    (mover, last) = if step == 0 { (slot(growth, none), 1) } else { (recipe, step) }
    (back, front, rim) = (mover.rim_at(last - 1), mover.rim_at(last), recipe.rim_at(step))
    (behind, ahead) = (plane_of(back), plane_of(front))
    for i, point in recipe.opening.points {
      expect behind.lead_of(front[i]) > 0.0 and ahead.lead_of(back[i]) < 0.0
      if behind.lead_of(unpressed(recipe, front, point.x / 0.899_999)) > 0.0 {
        miss = (rim[i] - unpressed(recipe, rim, point.x)).xz().length()
        expect miss < 1e-6 * (rim[1] - rim[0]).length()
      }
    }
  }
}
