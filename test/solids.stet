// Makes each adult specimen's solid, hollow and filled, and checks that its STL file would print.

import shells { Fill, Shell }
import specimens { Specimen }
import extra/space
import ../tests/model/closed { flaw_of, volume_of }
import ../tests/model/stl { read_stl }
import ../tests/model/walls { Order, wall_fault_of }

// The model of the wall is slow, so it judges one face in this many.
const stride = 101

fn main() -> u8 {
  var status: u8 = 0
  for specimen in Specimen.all {
    for fill in Fill.all {
      if fault_of(specimen, fill) is some(fault) {
        Log.line("{specimen.name}, {fill.name}: {fault}")
        status = 1
      }
    }
  }

  status
}

fn fault_of(specimen: Specimen, fill: Fill) -> Str? {
  order = Order { recipe: specimen.recipe(), age: specimen.adult_age, size: 30.0, wall: 0.8, fill }
  var shell = Shell(order.recipe)
  shell.grow_to(order.age)
  start = Clock.monotonic()
  solid = shell.solid_at(order.age, order.size, order.wall, fill)
  if Clock.monotonic() - start >= 10s { return "it took ten seconds" }
  if solid.mesh.faces.size >= 1_000_000 { return "it has a million faces" }

  printed = read_stl(shells.to_stl(solid.mesh))
  if flaw_of(printed) is some(flaw) { return flaw.name }
  if (volume_of(printed) / solid.volume - 1.0).abs() > 1e-3 { return "the file has another volume" }
  if wall_fault_of(order, solid, stride) is some(fault) { return fault.name }

  box = space.Bounds.from_points(printed.vertices.map(vertex => vertex.position)).size()
  is_snail_sized = 27.2 <= box.x <= 27.4 and 21.8 <= box.y <= 22.1 and 30.0 <= box.z <= 30.2
  if specimen is :snail and not is_snail_sized { return "its box is the wrong size" }
  none
}
