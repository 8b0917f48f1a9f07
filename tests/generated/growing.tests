// Tries the rules of growing on generated recipes.

import vectors { vec2, vec3 }
import ../../shells {
  AtLeastOne, Finite, Growth, Mesh, Opening, Pigment, Positive, Recipe, Ribs, Shell, Spines, Spurts,
  StepsPerTurn, Vector, grow,
}
import ../draws { Notch }
import ../helpers { is_sound }
import ../model/looks { looks_of }
import ../model/triangles { area_vector, corners_of }
import ../model/trimming { judge }
import ./dials { Dials, Outline, small_recipe }

test "a small shell loses just what's inside its older turns" (dials: Dials) {
  set_time_limit(120s)
  verdict = judge(small_recipe(dials), 14)
  expect verdict.intruding == 0 and verdict.missing == 0
}

test "each face of a small shell looks as the untrimmed surface does there" (dials: Dials) {
  expect looks_of(small_recipe(dials), 14).faults == []
}

// Generated dials seldom have all that it takes for a turn to lie flat on an older one.
test "a coil that doesn't widen lays no face on an older one" {
  growth = Growth.coil(6, widening: 1.0, radius: each(0.25, 2.0), drop: each(0.0, 0.25, -0.5, 2.0))
  corners = each(Outline.all).corners()
  opening = Opening.polygon(corners, each(3, 11))
  verdict = judge(Recipe { opening, growth: Growth { ..growth, twist: each(0.0, 30.0) } }, 14)
  expect verdict.intruding == 0 and verdict.missing == 0
}

// One more, and the thinnest outline would be refused as too fine.
type Magnitude = Int where -3 <= it <= 5

test "a coil that retraces itself adds nothing, whatever its proportions" (
  outline: Outline,
  steps_per_turn: Notch,
  radius: Magnitude,
  size: Notch,
) {
  (steps, scale) = (4 + 7 * steps_per_turn, 1000.0.powi(size - 2))
  recipe = Recipe {
    opening: Opening.polygon(outline.corners().map(corner => corner * scale), 8),
    growth: Growth.coil(steps, widening: 1.0, radius: 5.0 * 10.0.powi(radius) * scale),
  }

  expect grow(recipe, 6 * steps).faces.last()?.step == steps
}

// Sums up one step's surface, in ways that don't depend on how it's cut into faces. These are its
// area, the way that it faces, and where its weight is.
fn surface_of(mesh: Mesh, step: Size) -> (F64, Vector, Vector) {
  var area = 0.0, facing = Vector.zero(), weight = Vector.zero()
  for face in mesh.faces.filter(face => face.step == step) {
    corners = corners_of(mesh, face)
    area += area_vector(corners).length()
    facing += area_vector(corners)
    weight += (corners[0] + corners[1] + corners[2]) * area_vector(corners).length()
  }

  (area, facing, weight)
}

fn is_mirrored(a: Vector, b: Vector) -> Bool {
  (a - vec3(b.x, b.y, -b.z)).length() <= 1e-6 * (1.0 + a.length())
}

test "each step of a small shell has the mirrored surface of the other hand's" (dials: Dials) {
  right = grow(small_recipe(Dials { ..dials, is_left_handed: false }), 14)
  left = grow(small_recipe(Dials { ..dials, is_left_handed: true }), 14)
  for step in 0..=14 {
    (area, facing, weight) = surface_of(right, step)
    (left_area, left_facing, left_weight) = surface_of(left, step)
    expect (area - left_area).abs() <= 1e-6 * (1.0 + area)
    expect is_mirrored(facing, left_facing) and is_mirrored(weight, left_weight)
  }
}

test "a small shell only ever adds to its mesh" (dials: Dials) {
  recipe = small_recipe(dials)
  var shell = Shell(recipe)
  for age in 1..=14 {
    before = shell.mesh()
    shell.grow()
    expect shell.vertices()[..before.vertices.size] == before.vertices
    expect shell.faces()[..before.faces.size] == before.faces
    expect shell.faces()[before.faces.size..].all(face => face.step == age)
  }

  expect is_sound(shell.mesh()) and shell.mesh_at(10) == grow(recipe, 10)
}

test "a wild growth is refused or gives a sound mesh" (dials: Dials, growth: Growth) {
  expect is_sound(grow(Recipe { ..small_recipe(dials), growth }, 8) catch _ { return })
}

test "wild sculpture is refused or gives a sound mesh" (
  dials: Dials,
  ribs: Ribs?,
  spines: Spines?,
  spurts: Spurts?,
) {
  var recipe = Recipe { ..small_recipe(dials), spurts }
  if ribs is some(extra) { recipe.ribs.push(extra) }
  if spines is some(extra) { recipe.spines.push(extra) }
  expect is_sound(grow(recipe, 10) catch _ { return })
}

test "wild pigment moves no vertex" (dials: Dials, pigment: Pigment) {
  plain = small_recipe(dials)
  (before, after) = (grow(plain, 8), grow(Recipe { ..plain, pigments: [pigment] }, 8))
  expect after.faces == before.faces
  expect after.vertices.map(vertex => vertex.position)
    == before.vertices.map(vertex => vertex.position)
}

test "a wild coil is refused or gives a sound mesh" (
  dials: Dials,
  steps_per_turn: StepsPerTurn,
  widening: AtLeastOne,
  radius: Positive,
  drop: Finite,
) {
  growth = Growth.coil(steps_per_turn, widening, radius, drop)
  expect is_sound(grow(Recipe { ..small_recipe(dials), growth }, 8) catch _ { return })
}

type Exponent = Int where -32 <= it <= 32

test "an opening of any proportions and size is refused or gives a sound mesh" (
  dials: Dials,
  size: Exponent,
  stretch: Exponent,
) {
  plain = small_recipe(dials)
  (width, height) = (10.0.powi(size), 10.0.powi(size) * 2.0.powi(stretch))
  points = plain.opening.points.map(point => vec2(point.x * width, point.y * height))
  recipe = Recipe {
    ..plain,
    opening: Opening.polygon(points, 3) catch _ { return },
    growth: Growth {
      ..plain.growth,
      advance: plain.growth.advance * width,
      drop: plain.growth.drop * height,
    },
  }

  expect is_sound(grow(recipe, 10) catch _ { return })
}
