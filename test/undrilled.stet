// Checks that a solid with no hole has its recorded faces, volume and checksum.

import shells { Fill, Shell }
import specimens { Specimen }
import ../tests/model/checksum { checksum_of }
import ../tests/recipes { square_tube }

fn main() -> u8 {
  var tube = Shell(square_tube())
  var snail = Shell(Specimen.snail.recipe())
  tube.grow_to(35)
  snail.grow_to(520)

  var status: u8 = 0
  for (found, expected) in [
    (summary_of(tube, 41.0, 1.0, :hollow), "264056 faces, 1704.137 cubic mm, checksum b2e29e53"),
    (summary_of(tube, 41.0, 1.0, :filled), "155576 faces, 4621.978 cubic mm, checksum 5ba7915c"),
    (summary_of(snail, 30.0, 0.8, :hollow), "608816 faces, 1917.219 cubic mm, checksum 6ed9d748"),
  ] {
    if found != expected {
      Log.line("expected {expected}, but found {found}")
      status = 1
    }
  }

  status
}

fn summary_of(shell: Shell, size: F64, wall: F64, fill: Fill) -> Text {
  solid = shell.solid_at(shell.age(), size, wall, fill)
  checksum = checksum_of(solid.mesh)
  "{solid.mesh.faces.size} faces, {solid.volume.to_fixed(3)} cubic mm, checksum {checksum}"
}
