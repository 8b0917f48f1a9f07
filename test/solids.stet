// Makes each adult specimen's solid, hollow and filled, and checks that its STL file would print.

import shells { Fill }
import specimens { Specimen }
import extra/space
import ../tests/model/prints { Print }

fn main() -> u8 {
  var status: u8 = 0
  for specimen in Specimen.all {
    for fill in Fill.all {
      if fault_of(specimen, fill) is some(fault) {
        Log.line("{specimen.name}, {fill.name}: {fault}")
        status = 1
      }
    }
  }

  status
}

fn fault_of(specimen: Specimen, fill: Fill) -> Str? {
  print = Print.of_specimen(specimen, fill)
  if print.specimen_fault() is some(fault) { return fault }

  box = space.Bounds.from_points(print.from_stl.vertices.map(vertex => vertex.position)).size()
  is_snail_sized = 27.2 <= box.x <= 27.4 and 21.8 <= box.y <= 22.1 and 30.0 <= box.z <= 30.2
  if specimen is :snail and not is_snail_sized { return "its box is the wrong size" }
  none
}
