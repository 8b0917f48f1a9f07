// Drills each adult specimen, and checks its hole and its STL file.

import shells { Fill, Hole, Solid }
import specimens { Specimen }
import vectors { vec3 }
import ../tests/model/checksum { summary_of }
import ../tests/model/closed { holds }
import ../tests/model/holes { hole_fault_of }
import ../tests/model/prints { Print }

// It's about 4 mm back from the snail's lip, as in README.md.
const cord_hole = Hole { from: vec3(5.3, -2.2, 11.0), to: vec3(7.5, -2.2, 14.4), width: 2.0 }

// Most are as wide as a hole can be, since those take longest.
fn wide_hole_in(specimen: Specimen) -> Hole {
  match specimen {
    :snail => Hole { from: vec3(-9.0, 10.0, 6.0), to: vec3(-3.0, -5.0, -1.0), width: 7.5 }
    :nautilus => Hole { from: vec3(-8.0, 8.0, 1.0), to: vec3(-9.0, -9.0, -2.0), width: 7.5 }
    :wentletrap => Hole { from: vec3(1.0, -10.0, 6.0), to: vec3(-12.0, -3.0, -1.0), width: 7.5 }
    :murex => Hole { from: vec3(13.0, -3.0, 2.0), to: vec3(-2.0, 5.0, 2.0), width: 4.0 }
    :cone => Hole { from: vec3(4.0, -13.0, 1.0), to: vec3(-11.0, -13.0, -5.0), width: 7.5 }
    :ram => Hole { from: vec3(0.0, -9.0, 15.0), to: vec3(-5.0, 0.0, 2.0), width: 7.5 }
    :tusk => Hole { from: vec3(0.0, 0.0, 14.0), to: vec3(-15.0, 0.0, 5.0), width: 1.0 }
  }
}

fn main() -> u8 {
  // A hollow solid has more faces than a filled one, and takes longer.
  var cases = Specimen.all.map(specimen => (specimen, Fill.hollow, wide_hole_in(specimen)))
  cases.push((:snail, :filled, wide_hole_in(:snail)))
  cases.push((:snail, :hollow, cord_hole))

  var status: u8 = 0
  for (specimen, fill, hole) in cases {
    if fault_of(specimen, fill, hole) is some(fault) {
      Log.line("{specimen.name}, {fill.name}, {hole.width} wide: {fault}")
      status = 1
    }
  }

  status
}

fn fault_of(specimen: Specimen, fill: Fill, hole: Hole) -> Str? {
  print = Print.of_specimen(specimen, fill, hole)
  if print.specimen_fault() is some(fault) { return fault }

  order = print.order
  undrilled = print.shell.solid_at(order.age, order.size, order.wall, fill)
  if hole == cord_hole and not is_pendant(print.solid, undrilled) { return "it has the wrong hole" }
  hole_fault_of(hole, order.wall, undrilled.mesh, print.solid.mesh)?.name
}

fn is_pendant(solid: Solid, undrilled: Solid) -> Bool {
  holds(solid.mesh, vec3(4.6, -2.3, 13.7))
    and holds(solid.mesh, vec3(8.0, -2.1, 11.4))
    and not holds(solid.mesh, vec3(6.4, -2.2, 12.7))
    and 2.5 <= undrilled.volume - solid.volume <= 4.5
    and solid.volume.to_fixed(3) == "1913.567"
    and summary_of(solid.mesh) == "304212 vertices, 608428 faces, checksum 5cecdf6d"
}
