// Grows the specimens that are named, or all of them, and saves a mesh and a picture of each in the
// current folder.

import io
import shells
import specimens { Specimen }
import ./picture

fn main() -> u8 {
  var chosen = List<Specimen>()
  for name in Env.args() {
    chosen.push(Specimen.from_name(name) else {
      Log.line("the specimens are: {Specimen.all.map(known => known.name).join(" ")}")
      return 2
    })
  }

  if chosen.is_empty() { chosen.extend(Specimen.all) }
  for specimen in chosen {
    mesh = shells.grow(specimen.recipe(), specimen.adult_age)
    io.save("./{specimen.name}.ply", shells.to_ply(mesh))
    io.save("./{specimen.name}.png", picture.draw(mesh))
    Console.print("{specimen.name}: {specimen.adult_age} steps, {mesh.faces.size} faces")
  }

  0
}
