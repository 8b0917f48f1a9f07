// Tries the rules of solids on generated recipes.

import ../../shells { Fill, Growth, Recipe, Ribs, Shell, Solid, Spines, Spurts, to_stl }
import ../helpers { is_sound, solid_for }
import ../model/closed { flaw_of }
import ../model/stl { read_stl }
import ../model/walls { Order, wall_fault_of }
import ./dials { Age, Dials, SizeInWalls, small_recipe }

test "a small shell's solid is closed, and has the wall, colors and steps that it should" (
  dials: Dials,
  age: Age,
  walls: SizeInWalls,
  fill: Fill,
) {
  set_time_limit(120s)
  order = Order { recipe: small_recipe(dials), age, size: 0.7 * F64(walls), wall: 0.7, fill }
  solid = solid_for(order)
  expect flaw_of(solid.mesh) is none
  expect wall_fault_of(order, solid, 3) is none
}

test "a wild shell is refused or gives a solid that prints" (
  dials: Dials,
  growth: Growth?,
  ribs: Ribs?,
  spines: Spines?,
  spurts: Spurts?,
  age: Age,
  fill: Fill,
) {
  set_time_limit(120s)
  var recipe = Recipe { ..small_recipe(dials), spurts }
  if growth is some(wild) { recipe.growth = wild }
  if ribs is some(extra) { recipe.ribs.push(extra) }
  if spines is some(extra) { recipe.spines.push(extra) }
  var shell = Shell(recipe) catch _ { return }
  shell.grow_to(age) catch _ { return }
  solid: Solid? = shell.solid_at(age, 1.0, 0.125, fill) catch :not_one_piece { none }
  expect (solid is none) == shell.faces().is_empty()

  // A printer reads the file, so that's what has to be closed.
  mesh = solid?.mesh else return
  expect is_sound(mesh) and flaw_of(read_stl(to_stl(mesh))) is none
}
