// Tries the rules on generated recipes. The small ones use round numbers, so that surfaces often
// touch exactly, and the wild ones use any numbers that the types allow.

import math { tau }
import vectors { vec2, vec3 }
import ../shells {
  AtLeastOne, Color, Fill, Finite, Growth, Hole, Mesh, Opening, Pigment, Point, Positive, Recipe,
  Rhythm, Ribs, Shell, Solid, Spines, Spurts, StepsPerTurn, Vector, Waves, grow, to_stl,
}
import ./draws { Notch }
import ./helpers { expect_good_hole, is_sound, solid_for }
import ./model/closed { flaw_of }
import ./model/joints { has_hanging_part }
import ./model/looks { looks_of }
import ./model/rims { tip_of }
import ./model/stl { read_stl }
import ./model/triangles { area_vector, corners_of }
import ./model/trimming { judge }
import ./model/walls { Order, wall_fault_of }
import ./recipes { rectangle }

type Outline = oval | square | wedge | crescent
type Exponent = Int where -32 <= it <= 32

data Dials {
  outline: Outline,
  is_clockwise: Bool,
  is_left_handed: Bool,
  steps_per_turn: Notch,
  widening: Notch,
  radius: Notch,
  drop: Notch,
  twist: Notch,
  rib: Notch,
  spine: Notch,
  spine_place: Notch,
  has_spurts: Bool,
}

fn Outline.corners(self) -> List<Point> {
  match self {
    :oval => Opening.ellipse(2.0, 3.0, 5).points
    :square => rectangle(2.0, 2.0)
    :wedge => [vec2(0.0, 0.0), vec2(3.0, 2.0), vec2(0.0, 2.0)]
    :crescent => [vec2(0.0, 0.0), vec2(3.0, 1.0), vec2(0.0, 2.0), vec2(2.0, 1.0)]
  }
}

fn small_recipe(dials: Dials) -> Recipe {
  corners = dials.outline.corners()
  coil = Growth.coil(
    5 + dials.steps_per_turn,
    widening: 1.0 + 0.5 * F64(dials.widening),
    radius: 0.5 + 0.5 * F64(dials.radius),
    drop: 0.5 * F64(dials.drop),
  )

  rhythm = Rhythm { period: 3, start: 1 }
  spines = Spines {
    rhythm,
    place: F64(dials.spine_place) / 5.0,
    width: 0.1,
    length: 0.5 + F64(dials.spine),
  }

  Recipe {
    opening: Opening.polygon(if dials.is_clockwise { corners.reversed() } else { corners }, 3),
    growth: Growth { ..coil, twist: 7.5 * F64(dials.twist), is_left_handed: dials.is_left_handed },
    ribs: [Ribs { rhythm: Rhythm { period: 2 }, height: 0.125 * F64(dials.rib) }],
    spines: if dials.spine > 0 { [spines] } else { [] },
    spurts: if dials.has_spurts { Spurts { rhythm, pace: 1.2, flare: 0.25 } } else { none },
    pigments: [
      Pigment { color: Color.hex(0), waves: Waves { chance: 0.2 }, spread: 0.5, fade: 0.2 },
    ],
  }
}

test "a small shell loses just what's inside its older turns" (dials: Dials) {
  set_time_limit(120s)
  verdict = judge(small_recipe(dials), 14)
  expect verdict.intruding == 0 and verdict.missing == 0
}

test "each face of a small shell looks as the untrimmed surface does there" (dials: Dials) {
  expect looks_of(small_recipe(dials), 14).faults == []
}

// Generated dials seldom have all that it takes for a turn to lie flat on an older one.
test "a coil that doesn't widen lays no face on an older one" {
  growth = Growth.coil(6, widening: 1.0, radius: each(0.25, 2.0), drop: each(0.0, 0.25, -0.5, 2.0))
  corners = each(Outline.all).corners()
  opening = Opening.polygon(corners, each(3, 11))
  verdict = judge(Recipe { opening, growth: Growth { ..growth, twist: each(0.0, 30.0) } }, 14)
  expect verdict.intruding == 0 and verdict.missing == 0
}

// One more, and the thinnest outline would be refused as too fine.
type Magnitude = Int where -3 <= it <= 5

test "a coil that retraces itself adds nothing, whatever its proportions" (
  outline: Outline,
  steps_per_turn: Notch,
  radius: Magnitude,
  size: Notch,
) {
  (steps, scale) = (4 + 7 * steps_per_turn, 1000.0.powi(size - 2))
  recipe = Recipe {
    opening: Opening.polygon(outline.corners().map(corner => corner * scale), 8),
    growth: Growth.coil(steps, widening: 1.0, radius: 5.0 * 10.0.powi(radius) * scale),
  }

  expect grow(recipe, 6 * steps).faces.last()?.step == steps
}

// Sums up one step's surface, in ways that don't depend on how it's cut into faces. These are its
// area, the way that it faces, and where its weight is.
fn surface_of(mesh: Mesh, step: Size) -> (F64, Vector, Vector) {
  var area = 0.0, facing = Vector.zero(), weight = Vector.zero()
  for face in mesh.faces.filter(face => face.step == step) {
    corners = corners_of(mesh, face)
    area += area_vector(corners).length()
    facing += area_vector(corners)
    weight += (corners[0] + corners[1] + corners[2]) * area_vector(corners).length()
  }

  (area, facing, weight)
}

fn is_mirrored(a: Vector, b: Vector) -> Bool {
  (a - vec3(b.x, b.y, -b.z)).length() <= 1e-6 * (1.0 + a.length())
}

test "each step of a small shell has the mirrored surface of the other hand's" (dials: Dials) {
  right = grow(small_recipe(Dials { ..dials, is_left_handed: false }), 14)
  left = grow(small_recipe(Dials { ..dials, is_left_handed: true }), 14)
  for step in 0..=14 {
    (area, facing, weight) = surface_of(right, step)
    (left_area, left_facing, left_weight) = surface_of(left, step)
    expect (area - left_area).abs() <= 1e-6 * (1.0 + area)
    expect is_mirrored(facing, left_facing) and is_mirrored(weight, left_weight)
  }
}

test "a small shell only ever adds to its mesh" (dials: Dials) {
  recipe = small_recipe(dials)
  var shell = Shell(recipe)
  for age in 1..=14 {
    before = shell.mesh()
    shell.grow()
    expect shell.vertices()[..before.vertices.size] == before.vertices
    expect shell.faces()[..before.faces.size] == before.faces
    expect shell.faces()[before.faces.size..].all(face => face.step == age)
  }

  expect is_sound(shell.mesh()) and shell.mesh_at(10) == grow(recipe, 10)
}

test "a wild growth is refused or gives a sound mesh" (dials: Dials, growth: Growth) {
  expect is_sound(grow(Recipe { ..small_recipe(dials), growth }, 8) catch _ { return })
}

test "wild sculpture is refused or gives a sound mesh" (
  dials: Dials,
  ribs: Ribs?,
  spines: Spines?,
  spurts: Spurts?,
) {
  var recipe = Recipe { ..small_recipe(dials), spurts }
  if ribs is some(extra) { recipe.ribs.push(extra) }
  if spines is some(extra) { recipe.spines.push(extra) }
  expect is_sound(grow(recipe, 10) catch _ { return })
}

test "wild pigment moves no vertex" (dials: Dials, pigment: Pigment) {
  plain = small_recipe(dials)
  (before, after) = (grow(plain, 8), grow(Recipe { ..plain, pigments: [pigment] }, 8))
  expect after.faces == before.faces
  expect after.vertices.map(vertex => vertex.position)
    == before.vertices.map(vertex => vertex.position)
}

test "a wild coil is refused or gives a sound mesh" (
  dials: Dials,
  steps_per_turn: StepsPerTurn,
  widening: AtLeastOne,
  radius: Positive,
  drop: Finite,
) {
  growth = Growth.coil(steps_per_turn, widening, radius, drop)
  expect is_sound(grow(Recipe { ..small_recipe(dials), growth }, 8) catch _ { return })
}

test "an opening of any proportions and size is refused or gives a sound mesh" (
  dials: Dials,
  size: Exponent,
  stretch: Exponent,
) {
  plain = small_recipe(dials)
  (width, height) = (10.0.powi(size), 10.0.powi(size) * 2.0.powi(stretch))
  points = plain.opening.points.map(point => vec2(point.x * width, point.y * height))
  recipe = Recipe {
    ..plain,
    opening: Opening.polygon(points, 3) catch _ { return },
    growth: Growth {
      ..plain.growth,
      advance: plain.growth.advance * width,
      drop: plain.growth.drop * height,
    },
  }

  expect is_sound(grow(recipe, 10) catch _ { return })
}

type Age = Int where 0 <= it <= 14

type SizeInWalls = Int where 4 <= it <= 14

test "a small shell's solid is closed, and has the wall, colors and steps that it should" (
  dials: Dials,
  age: Age,
  walls: SizeInWalls,
  fill: Fill,
) {
  set_time_limit(120s)
  order = Order { recipe: small_recipe(dials), age, size: 0.7 * F64(walls), wall: 0.7, fill }
  solid = solid_for(order)
  expect flaw_of(solid.mesh) is none
  expect wall_fault_of(order, solid, 3) is none
}

// A hole passes through one of the solid's vertices, along that vertex's normal or an axis or a
// diagonal. Its width and how far it goes each way are in walls.
data Aim { vertex: u16, x: Notch, y: Notch, z: Notch, width: Notch, behind: Notch, ahead: Notch }

fn Aim.hole_in(self, solid: Solid, size: F64, wall: F64) -> Hole {
  target = solid.mesh.vertices[(Int(@vertex) * 7919) % solid.mesh.vertices.size]
  slant =
    vec3(F64(@x), F64(@y), F64(@z)).map(notch => if notch > 2.0 { notch - 5.0 } else { notch })
  direction = slant.normalize() else -target.normal
  Hole {
    from: (target.position - direction * wall * F64(@behind)).map(x => x.clamp(-size, size)),
    to: (target.position + direction * wall * F64(1 + @ahead * @ahead)).map(
      x => x.clamp(-size, size)
    ),
    width: min(wall * (1.0 + 0.5 * F64(@width)), size / 4.0),
  }
}

test "a hole in a small shell can't be made, or is clear and leaves the rest as it was" (
  dials: Dials,
  age: Age,
  walls: SizeInWalls,
  fill: Fill,
  aim: Aim,
) {
  set_time_limit(300s)
  plain = Order { recipe: small_recipe(dials), age, size: 0.7 * F64(walls + 4), wall: 0.7, fill }
  undrilled = solid_for(plain)
  hole = aim.hole_in(undrilled, plain.size, plain.wall)
  expect_good_hole(Order { ..plain, hole }, undrilled) catch :hole_leaves_thin_part
    | :hole_cuts_apart {}
}

// How far a ring's tip stops short of its opening, in twentieths of a wall.
type Shortfall = Int where -4 <= it <= 24

// A random hole seldom cuts a loop, so this one cuts the far side of a ring that nearly closes.
test "a ring that's cut open is refused, or has no part that hangs by a thin joint" (
  outline: Outline,
  wire: Notch,
  drop: Notch,
  shortfall: Shortfall,
  fill: Fill,
) {
  set_time_limit(300s)
  opening = Opening.polygon(outline.corners().map(p => p * (0.02 + 0.05 * F64(wire))), 3)

  // The ring's radius is 5, and its solid has about the same scale.
  gap = 0.05 * F64(shortfall) + tip_of(Recipe { opening, growth: Growth { advance: 1.0 } }).length()
  advance = (5.0 * tau - gap) / 24.0
  growth = Growth { advance, turn: (advance / 5.0).to_degrees(), drop: 0.004 * F64(drop) }
  hole = Hole { from: vec3(-8.0, 0.0, 0.0), to: vec3(-3.0, 0.0, 0.0), width: 2.5 }
  order = Order { recipe: Recipe { opening, growth }, age: 24, size: 11.4, wall: 1.0, fill, hole }
  solid: Solid? = solid_for(order) catch :hole_leaves_thin_part | :hole_cuts_apart { none }
  if solid is some(made) {
    expect not has_hanging_part(made.mesh, order.wall, pitch: 0.05)
  }

  if shortfall <= 0 and drop == 0 { expect solid is not none }
}

test "a wild shell is refused or gives a solid that prints" (
  dials: Dials,
  growth: Growth?,
  ribs: Ribs?,
  spines: Spines?,
  spurts: Spurts?,
  age: Age,
  fill: Fill,
) {
  set_time_limit(120s)
  var recipe = Recipe { ..small_recipe(dials), spurts }
  if growth is some(wild) { recipe.growth = wild }
  if ribs is some(extra) { recipe.ribs.push(extra) }
  if spines is some(extra) { recipe.spines.push(extra) }
  var shell = Shell(recipe) catch _ { return }
  shell.grow_to(age) catch _ { return }
  solid: Solid? = shell.solid_at(age, 1.0, 0.125, fill) catch :not_one_piece { none }
  expect (solid is none) == shell.faces().is_empty()

  // A printer reads the file, so that's what has to be closed.
  mesh = solid?.mesh else return
  expect is_sound(mesh) and flaw_of(read_stl(to_stl(mesh))) is none
}
