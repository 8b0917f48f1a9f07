import vectors { vec2, vec3 }
import ../shells {
  Color, Fill, Gland, Growth, Hole, Opening, Pigment, Point, Recipe, Rhythm, Ribs, Solid, Spurts,
  Waves,
}
import ./helpers { expect_good_hole, grown, solid_for }
import ./model/closed { flaw_of, holds }
import ./model/holes { HoleFault, hole_fault_of }
import ./model/triangles { corners_of }
import ./model/walls { Order }
import ./recipes { neck, needle, rectangle, square_tube }

type Place = (F64, F64, F64)

fn hole(width: F64, from: Place, to: Place) -> Hole {
  Hole { from: vec3(from.0, from.1, from.2), to: vec3(to.0, to.1, to.2), width }
}

const cross_hole = hole(3.0, (-10.0, 0.0, 10.0), (10.0, 0.0, 10.0))

fn solid_of(recipe: Recipe, fill: Fill, drilled: Hole?) -> Solid {
  grown(recipe, 35).solid_at(35, size: 41.0, wall: 1.0, fill: fill, hole: drilled)
}

// Returns those of the places that the solid holds.
fn held(solid: Solid, places: [Place]) -> List<Place> {
  places.filter(((x, y, z)) => holds(solid.mesh, vec3(x, y, z)))
}

test "the cross hole goes through both walls of the hollow tube" {
  set_time_limit(120s)
  solid = solid_of(square_tube(), :hollow, cross_hole)
  expect held(solid, [(5.0, 1.7, 10.0), (-5.0, 0.0, 8.3)]).size == 2
  expect held(solid, [(5.0, 0.0, 10.0), (-5.0, 0.0, 10.0), (5.0, 1.45, 10.0), (0.0, 2.0, 10.0)])
    == []
  expect 14.0 <= solid_of(square_tube(), :hollow, none).volume - solid.volume <= 23.0
}

test "a hole from the hollow tube's middle goes through one wall" {
  set_time_limit(120s)
  solid = solid_of(square_tube(), :hollow, Hole { ..cross_hole, from: vec3(0.0, 0.0, 10.0) })
  expect held(solid, [(-5.0, 0.0, 10.0), (5.0, 0.0, 10.0)]) == [(-5.0, 0.0, 10.0)]
}

test "the filled tube stays filled around the cross hole, whose side has colors and steps" {
  set_time_limit(120s)
  black = Pigment {
    color: Color.hex(0),
    glands: [Gland { rhythm: Rhythm { period: 1, start: 18 } }],
  }

  recipe = Recipe { ..square_tube(), color: Color.hex(0xffffff), pigments: [black] }
  solid = solid_of(recipe, :filled, cross_hole)
  expect held(solid, [(0.0, 1.7, 10.0), (0.0, 0.0, 0.0)]).size == 2
  expect held(solid, [(0.0, 0.0, 10.0), (0.0, 1.45, 10.0)]) == []
  expect 77.0 <= solid_of(recipe, :filled, none).volume - solid.volume <= 93.0

  side = solid.mesh.faces.filter(face => {
    corners_of(solid.mesh, face)
      .any(at => at.x.abs() <= 4.0 and at.y.abs() < 3.0 and 7.0 < at.z < 13.0)
  })

  expect not side.is_empty() and side.all(face => 22 <= face.step <= 29)
  for vertex in side.flat_map(face => face.corners.map(corner => solid.mesh.vertices[corner])) {
    inward = vec3(vertex.position.x, 0.0, 10.0) - vertex.position
    expect vertex.color == black.color and 1.5 <= inward.length() <= 1.6
    expect vertex.normal.dot(inward) >= inward.length() * 30.0.to_radians().cos()
  }
}

test "a peg's hole has a round bottom" {
  set_time_limit(120s)
  solid = solid_of(square_tube(), :filled, hole(2.0, (0.0, 0.0, 25.0), (0.0, 0.0, 12.0)))
  expect held(solid, [(0.0, 0.0, 10.8), (1.2, 0.0, 15.0), (0.8, 0.0, 11.2)]).size == 3
  expect held(solid, [(0.0, 0.0, 20.0), (0.0, 0.0, 11.05)]) == []
}

// At age 35, the wall seals its neck, which is at about z = 0.
fn necked_tube() -> Recipe { Recipe { ..square_tube(), ribs: [neck(-0.95)] } }

test "a filled pocket stays filled around a hole" {
  set_time_limit(120s)
  solid = solid_of(necked_tube(), :hollow, hole(2.0, (-10.0, 0.0, -10.0), (10.0, 0.0, -10.0)))
  expect held(solid, [(0.0, 2.0, -10.0), (0.0, 0.0, -13.0)]).size == 2
  expect held(solid, [(0.0, 0.0, -10.0)]) == []
}

test "the narrowest hole and the widest go through a block, from the farthest ends" {
  set_time_limit(300s)
  width = each(1.0, 10.25)
  across = hole(width, (-41.0, 0.0, 10.0), (41.0, 0.0, 10.0))
  solid = grown(square_tube(), 5).solid_at(5, size: 41.0, wall: 1.0, fill: :filled, hole: across)
  inside = (0.0, width / 2.0, 10.0)
  beside = (0.0, width / 2.0 + 0.1, 10.0)
  expect held(solid, [inside, beside]) == [beside]
}

test "a hole's numbers are refused if they're out of range" {
  block = grown(square_tube(), 5)
  (nan, infinity) = (0.0 / 0.0, F64.infinity())
  for width in [0.99, 10.26, nan, infinity, 0.0, -3.0] {
    across = hole(width, (-41.0, 0.0, 10.0), (41.0, 0.0, 10.0))
    expect block.solid_at(5, 41.0, 1.0, :filled, across) fails :bad_hole_width
  }

  for (one, other) in [
    ((20.0, 0.0, 10.0), (20.0, 0.0, 10.0)),
    ((20.0, 0.0, 10.0), (20.0, -0.0, 10.0)),
    ((0.0, 0.0, 10.0), (41.1, 0.0, 10.0)),
    ((0.0, 0.0, 10.0), (nan, 0.0, 10.0)),
    ((0.0, 0.0, 10.0), (0.0, -41.1, 10.0)),
    ((0.0, 0.0, 10.0), (0.0, 0.0, infinity)),
  ] {
    expect block.solid_at(5, 41.0, 1.0, :filled, hole(3.0, one, other)) fails :bad_hole_ends
    expect block.solid_at(5, 41.0, 1.0, :filled, hole(3.0, other, one)) fails :bad_hole_ends
  }
}

test "of several wrong numbers, the reason is the first of size, wall, width and ends" {
  (size, wall, width, reason) = each(
    (0.5, 0.0, 100.0, "the size isn't from 1 to 1,000 mm"),
    (41.0, 0.0, 100.0, "the wall isn't from a hundredth to a quarter of the size"),
    (41.0, 1.0, 100.0, "the hole's width isn't from one wall to a quarter of the size"),
    (41.0, 1.0, 3.0, "the hole's ends must differ, and have no coordinate beyond the size"),
  )

  shell = grown(square_tube(), 35)
  dot = hole(width, (0.0, 0.0, 10.0), (0.0, 0.0, 10.0))
  printed = "{shell.solid_at(35, size, wall, hole: dot).volume}" catch refusal { "{refusal}" }
  expect printed == reason
}

test "a hole that misses is refused, whether it's in the hollow or outside" {
  set_time_limit(120s)
  astray = each(
    hole(3.0, (0.0, 0.0, 0.0), (0.0, 0.0, 30.0)),
    hole(3.0, (20.0, 0.0, 0.0), (20.0, 0.0, 10.0)),
  )

  expect solid_of(square_tube(), :hollow, astray) fails :hole_misses
}

test "a hole with no way out is refused" {
  set_time_limit(120s)
  buried = hole(2.0, (0.0, 0.0, -12.0), (0.0, 1.0, -10.0))
  expect solid_of(necked_tube(), :hollow, buried) fails :hole_is_sealed
}

test "a hole that cuts a needle in two, or swallows it, is refused" {
  shell = grown(needle(), 1)
  cut = each(
    hole(2.0, (-5.0, 0.0, 0.0), (5.0, 0.0, 0.0)),
    hole(2.0, (0.0, 0.0, -6.0), (0.0, 0.0, 6.0)),
  )
  expect shell.solid_at(1, 10.0, 1.0, hole: cut) fails :hole_cuts_apart
  shorter = shell.solid_at(1, 10.0, 1.0, hole: hole(2.0, (0.0, 0.0, 2.0), (0.0, 0.0, 6.0)))
  expect flaw_of(shorter.mesh) is none and not holds(shorter.mesh, vec3(0.0, 0.0, 1.0))
}

// A small copy of the tube, whose lip is at z = 8. Its walls are still at ±5. Any hole that's made
// in it is judged.
fn short_tube(fill: Fill, drilled: Hole) -> Solid {
  shell = grown(square_tube(), 11)
  solid = shell.solid_at(11, size: 17.0, wall: 1.0, fill: fill, hole: drilled)
  expect flaw_of(solid.mesh) is none
  expect hole_fault_of(drilled, 1.0, shell.solid_at(11, 17.0, 1.0, fill).mesh, solid.mesh) is none
  solid
}

// Each of these has `metal` between the hole and the outside, where the solid reaches 0.55 past the
// shell.
type Thinness = bridge_at_the_lip | floor_of_a_peg | skin_along_the_side | floor_of_a_dent

fn Thinness.leaving(self, metal: F64, width: F64) -> Solid {
  inset = metal + width / 2.0 - 0.55
  match self {
    :bridge_at_the_lip =>
      short_tube(:hollow, hole(width, (0.0, 0.1, 8.0 - inset), (9.0, 0.1, 8.0 - inset)))
    :floor_of_a_peg => short_tube(:filled, hole(width, (-9.0, 0.1, 3.0), (5.0 - inset, 0.1, 3.0)))
    :skin_along_the_side =>
      short_tube(:filled, hole(width, (-9.0, 5.0 - inset, 3.0), (9.0, 5.0 - inset, 3.0)))
    :floor_of_a_dent => short_tube(:hollow, hole(width, (-9.0, 0.1, 3.0), (5.0 - inset, 0.1, 3.0)))
  }
}

test "a hole that would leave a thin bridge, floor or skin is refused" {
  set_time_limit(300s)
  expect each(Thinness.all)
    .leaving(each(0.05, 0.5, 0.99), each(1.0, 4.0)) fails :hole_leaves_thin_part
}

test "a hole that leaves 1.2 walls of metal is made" {
  set_time_limit(300s)
  expect each(Thinness.all).leaving(1.2, each(1.0, 4.0)) succeeds
}

test "a hole that's over the lip makes a notch" {
  solid = Thinness.bridge_at_the_lip.leaving(-1.0, 2.0)
  expect held(solid, [(5.0, 0.1, 8.0), (5.0, 0.1, 7.4), (5.0, 1.7, 8.0)]).size == 2
}

test "a slanted hole is made, unless it's so near to flat that it leaves a feather edge" {
  set_time_limit(300s)
  (degrees, is_made) = each((45.0, true), (65.0, true), (74.0, false), (80.0, false))
  (x, y) = (8.0 * degrees.to_radians().cos(), 8.0 * degrees.to_radians().sin())
  slanted = hole(1.0, (5.0 - x, 0.0, 8.0 - y), (5.0 + x, 0.0, 8.0 + y))
  solid: Solid? = solid_of(square_tube(), :hollow, slanted) catch :hole_leaves_thin_part { none }
  expect (solid is not none) == is_made
}

// A coarse, ribbed and twisted coil, whose solid is full of creases.
fn creased(corners: [Point], coil: Growth) -> Recipe {
  Recipe {
    opening: Opening.polygon(corners, 3),
    growth: Growth { ..coil, twist: 7.5, is_left_handed: true },
    ribs: [Ribs { rhythm: Rhythm { period: 2 }, height: 0.125 }],
    pigments: [
      Pigment { color: Color.hex(0), waves: Waves { chance: 0.2 }, spread: 0.5, fade: 0.2 },
    ],
  }
}

test "a hole that comes out in a crease leaves no thin spur there" {
  wedge = [vec2(0.0, 2.0), vec2(3.0, 2.0), vec2(0.0, 0.0)]
  recipe = creased(wedge, Growth.coil(9, widening: 1.5, radius: 2.0, drop: 0.5))
  plain = Order { recipe, age: 12, size: 7.0, wall: 0.7, fill: :filled }
  drilled = hole(1.05, (-0.4037, 1.4537, 0.1412), (-0.4037, -2.0463, 0.1412))
  expect_good_hole(Order { ..plain, hole: drilled }, solid_for(plain))
}

test "a hole is refused if rounding its edge would open a crease that's over a wall away" {
  coil = Growth.coil(7, widening: 2.5, radius: 1.0, drop: 1.5)
  spurts = Spurts { rhythm: Rhythm { period: 3, start: 1 }, pace: 1.2, flare: 0.25 }
  recipe = Recipe { ..creased(rectangle(2.0, 2.0).reversed(), coil), spurts }
  drilled = hole(1.4, (2.2508, -4.0784, 1.3758), (0.3841, -2.2117, 2.3091))
  order = Order { recipe, age: 1, size: 10.5, wall: 0.7, fill: :hollow, hole: drilled }
  expect solid_for(order) fails :hole_leaves_thin_part
}

test "the judge sees a hole that's narrower or wider than it should be" {
  set_time_limit(120s)
  asked = hole(2.0, (-9.0, 0.0, 3.0), (9.0, 0.0, 3.0))
  (made, fault) = each(
    (Hole { ..asked, width: 1.85 }, HoleFault.blocks_the_cord),
    (Hole { ..asked, width: 2.15 }, HoleFault.side_too_far),
    (Hole { ..asked, width: 4.0 }, HoleFault.changed_far_away),
  )

  undrilled = grown(square_tube(), 11).solid_at(11, 17.0, 1.0, :filled)
  expect hole_fault_of(asked, 1.0, undrilled.mesh, short_tube(:filled, made).mesh) == fault
}

// A filled ring of wire, whose tip comes around to its lid a little before age 100.
fn ring(
  wire: F64,
  age: Size,
  size: F64,
  wall: F64,
  drilled: Hole?,
  is_left_handed: Bool = false,
) -> Solid {
  growth = Growth { ..Growth.coil(100, widening: 1.0, radius: 10.0), is_left_handed }
  grown(Recipe { opening: Opening.ellipse(wire, wire), growth }, age)
    .solid_at(age, size, wall, :filled, drilled)
}

const far_side_cut = hole(4.0, (-25.0, 0.0, 0.0), (-5.0, 0.0, 0.0))

test "a hole is refused if it leaves a ring's halves hanging by a thin joint" {
  set_time_limit(120s)
  expect ring(1.0, 98, each(27.0, 29.0, 30.0), 0.8, far_side_cut) fails :hole_leaves_thin_part
}

test "a ring with a thin joint is still made without a hole" {
  solid = ring(1.0, 98, 30.0, 0.8, none)
  expect solid.mesh.faces.size == 88_696 and solid.volume.round_to(3) == 348.743
}

test "a hole may cut a ring whose joint is wide" {
  set_time_limit(120s)
  expect 334.0 <= ring(1.0, 99, 30.0, 0.8, far_side_cut).volume <= 336.0
}

test "a cut ring is refused, and a step later made, whichever hand it has" {
  set_time_limit(120s)
  is_left_handed = each(false, true)
  expect ring(1.0, 98, 30.0, 0.8, far_side_cut, is_left_handed) fails :hole_leaves_thin_part
  solid = ring(1.0, 99, 30.0, 0.8, far_side_cut, is_left_handed)
  expect solid.mesh.faces.size == 85_440 and solid.volume.round_to(3) == 334.891
}

test "a thin joint is a reason to refuse a hole only if something would hang by it" {
  set_time_limit(120s)
  cut = hole(7.5, (-21.0, 0.0, 0.0), (-5.0, 0.0, 0.0))
  expect ring(4.0, 95, 30.0, 1.1, cut) fails :hole_leaves_thin_part
  pierced = ring(4.0, 95, 30.0, 1.1, hole(2.0, (-12.0, -10.0, 0.0), (-12.0, 10.0, 0.0)))
  expect 2072.0 <= pierced.volume <= 2076.0
}
