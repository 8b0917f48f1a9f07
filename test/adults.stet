// Grows every specimen to its full size, and checks that its mesh is sound, was never changed and
// is trimmed and shaded as the models say.

import shells { Shell }
import specimens { Specimen }
import ../tests/model/checksum { checksum_of }
import ../tests/model/looks { looks_of }
import ../tests/model/trimming { judge }

// The model is slow, so it judges one ring in this many. No specimen has a rhythm with this period.
const stride = 23

table recorded_checksum(specimen: Specimen) -> Str {
  :snail      => "7d6ef02a"
  :nautilus   => "b7e182cd"
  :wentletrap => "95d2c394"
  :murex      => "22b74c6b"
  :cone       => "46bd670f"
  :ram        => "4178cef2"
  :tusk       => "7f519082"
}

fn main() -> u8 {
  var status: u8 = 0
  for specimen in Specimen.all {
    if fault_of(specimen) is some(fault) {
      Log.line("{specimen.name}: {fault}")
      status = 1
    }
  }

  status
}

fn fault_of(specimen: Specimen) -> Str? {
  var shell = Shell(specimen.recipe())
  shell.grow_to(specimen.adult_age / 2)
  young = shell.mesh()
  shell.grow_to(specimen.adult_age)

  if shell.mesh_at(specimen.adult_age / 2) != young { return "growing changed the younger mesh" }
  if shell.faces().last()?.step != specimen.adult_age { return "the last step made no face" }
  if checksum_of(shell.mesh()) != recorded_checksum(specimen) { return "its mesh has changed" }

  for vertex in shell.vertices() {
    if not vertex.position.is_finite() { return "a position isn't finite" }
    if not vertex.normal.length().is_near(1.0, 1e-9) { return "a normal isn't a unit long" }
  }

  verdict = judge(specimen.recipe(), specimen.adult_age, stride)
  if verdict.intruding > 0 { return "a face lies inside an older turn" }
  if verdict.missing > 0 { return "the surface has a hole" }
  if looks_of(specimen.recipe(), specimen.adult_age, stride).faults.first() is some(fault) {
    return fault.name
  }

  none
}
