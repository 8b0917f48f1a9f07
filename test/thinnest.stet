// Makes solids with the thinnest wall that their size allows, which have the most faces.

import shells { Shell }
import specimens { Specimen }
import ../tests/model/closed { flaw_of }
import ../tests/model/stl { read_stl }
import ../tests/model/walls { Order, wall_fault_of }
import ../tests/recipes { square_tube }

// The model of the wall is slow, so it judges one face in this many.
const stride = 101

fn main() -> u8 {
  orders = [
    Order { recipe: square_tube(), age: 35, size: 30.0, wall: 0.3, fill: :hollow },
    Order { recipe: Specimen.murex.recipe(), age: 620, size: 1000.0, wall: 10.0, fill: :filled },
  ]

  var status: u8 = 0
  for order in orders {
    if fault_of(order) is some(fault) {
      Log.line("at size {order.size}: {fault}")
      status = 1
    }
  }

  status
}

fn fault_of(order: Order) -> Str? {
  var shell = Shell(order.recipe)
  shell.grow_to(order.age)
  solid = shell.solid_at(order.age, order.size, order.wall, order.fill)
  flaw_of(read_stl(shells.to_stl(solid.mesh)))?.name else wall_fault_of(order, solid, stride)?.name
}
