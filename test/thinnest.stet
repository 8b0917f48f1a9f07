// Makes solids with the thinnest wall that their size allows, which have the most faces.

import specimens { Specimen }
import ../tests/model/prints { Print }
import ../tests/model/walls { Order }
import ../tests/recipes { square_tube }

fn main() -> u8 {
  orders = [
    Order { recipe: square_tube(), age: 35, size: 30.0, wall: 0.3, fill: :hollow },
    Order { recipe: Specimen.murex.recipe(), age: 620, size: 1000.0, wall: 10.0, fill: :filled },
  ]

  var status: u8 = 0
  for order in orders {
    if Print(order).fault() is some(fault) {
      Log.line("at size {order.size}: {fault}")
      status = 1
    }
  }

  status
}
