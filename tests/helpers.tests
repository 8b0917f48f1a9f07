import ../shells { Mesh, Recipe, Shell, Solid, to_stl }
import ./model/closed { flaw_of }
import ./model/holes { hole_fault_of }
import ./model/stl { read_stl }
import ./model/walls { Order, wall_fault_of }

pub fn grown(recipe: Recipe, age: Size) -> Shell {
  var shell = Shell(recipe)
  shell.grow_to(age)
  shell
}

pub fn is_sound(mesh: Mesh) -> Bool {
  mesh.vertices.all(
    vertex => vertex.position.to_f32().is_finite() and vertex.normal.length().is_near(1.0, 1e-9)
  ) and mesh.faces.all(face => face.corners.all(corner => corner < mesh.vertices.size))
}

// The shell grows a step past the order's age, which mustn't show in its solid.
pub fn solid_for(order: Order) -> Solid {
  grown(order.recipe, order.age + 1)
    .solid_at(order.age, order.size, order.wall, order.fill, order.hole)
}

pub fn expect_good_hole(order: Order, undrilled: Solid) {
  solid = solid_for(order)
  expect is_sound(solid.mesh) and flaw_of(read_stl(to_stl(solid.mesh))) is none
  expect order.hole is some(hole)
    and hole_fault_of(hole, order.wall, undrilled.mesh, solid.mesh) is none
  expect wall_fault_of(order, solid, 3) is none
}
