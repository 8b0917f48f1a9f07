// Tries the rules of holes on generated recipes and holes.

import math { tau }
import vectors { vec3 }
import ../../shells { Fill, Growth, Hole, Opening, Recipe, Solid }
import ../draws { Notch }
import ../helpers { expect_good_hole, solid_for }
import ../model/joints { has_hanging_part }
import ../model/rims { tip_of }
import ../model/walls { Order }
import ./dials { Age, Dials, Outline, SizeInWalls, small_recipe }

// A hole passes through one of the solid's vertices, along that vertex's normal or an axis or a
// diagonal. Its width and how far it goes each way are in walls.
data Aim { vertex: u16, x: Notch, y: Notch, z: Notch, width: Notch, behind: Notch, ahead: Notch }

fn Aim.hole_in(self, solid: Solid, size: F64, wall: F64) -> Hole {
  target = solid.mesh.vertices[(Int(@vertex) * 7919) % solid.mesh.vertices.size]
  slant =
    vec3(F64(@x), F64(@y), F64(@z)).map(notch => if notch > 2.0 { notch - 5.0 } else { notch })
  direction = slant.normalize() else -target.normal
  Hole {
    from: (target.position - direction * wall * F64(@behind)).map(x => x.clamp(-size, size)),
    to: (target.position + direction * wall * F64(1 + @ahead * @ahead)).map(
      x => x.clamp(-size, size)
    ),
    width: min(wall * (1.0 + 0.5 * F64(@width)), size / 4.0),
  }
}

test "a hole in a small shell can't be made, or is clear and leaves the rest as it was" (
  dials: Dials,
  age: Age,
  walls: SizeInWalls,
  fill: Fill,
  aim: Aim,
) {
  set_time_limit(300s)
  plain = Order { recipe: small_recipe(dials), age, size: 0.7 * F64(walls + 4), wall: 0.7, fill }
  undrilled = solid_for(plain)
  hole = aim.hole_in(undrilled, plain.size, plain.wall)
  expect_good_hole(Order { ..plain, hole }, undrilled) catch :hole_leaves_thin_part
    | :hole_cuts_apart {}
}

// How far a ring's tip stops short of its opening, in twentieths of a wall.
type Shortfall = Int where -4 <= it <= 24

// A random hole seldom cuts a loop, so this one cuts the far side of a ring that nearly closes.
test "a ring that's cut open is refused, or has no part that hangs by a thin joint" (
  outline: Outline,
  wire: Notch,
  drop: Notch,
  shortfall: Shortfall,
  fill: Fill,
) {
  set_time_limit(300s)
  opening = Opening.polygon(outline.corners().map(p => p * (0.02 + 0.05 * F64(wire))), 3)

  // The ring's radius is 5, and its solid has about the same scale.
  gap = 0.05 * F64(shortfall) + tip_of(Recipe { opening, growth: Growth { advance: 1.0 } }).length()
  advance = (5.0 * tau - gap) / 24.0
  growth = Growth { advance, turn: (advance / 5.0).to_degrees(), drop: 0.004 * F64(drop) }
  hole = Hole { from: vec3(-8.0, 0.0, 0.0), to: vec3(-3.0, 0.0, 0.0), width: 2.5 }
  order = Order { recipe: Recipe { opening, growth }, age: 24, size: 11.4, wall: 1.0, fill, hole }
  solid: Solid? = solid_for(order) catch :hole_leaves_thin_part | :hole_cuts_apart { none }
  if solid is some(made) {
    expect not has_hanging_part(made.mesh, order.wall, pitch: 0.05)
  }

  if shortfall <= 0 and drop == 0 { expect solid is not none }
}
