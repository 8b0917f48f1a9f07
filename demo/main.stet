// Grows the specimens that are named, or all of them, and saves a mesh and a picture of each in the
// current folder. With --solid, it also saves a solid to print, and a picture of that.

import io
import shells { Shell }
import specimens { Specimen }
import ./picture

// The solid's, in millimeters.
const size = 30.0
const wall = 0.8

fn main() -> u8 {
  var chosen = List<Specimen>(), wants_solid = false
  for name in Env.args() {
    if name == "--solid" {
      wants_solid = true
      continue
    }

    chosen.push(Specimen.from_name(name) else {
      Log.line("the specimens are: {Specimen.all.map(known => known.name).join(" ")}")
      return 2
    })
  }

  if chosen.is_empty() { chosen.extend(Specimen.all) }
  for specimen in chosen {
    var shell = Shell(specimen.recipe())
    shell.grow_to(specimen.adult_age)
    mesh = shell.mesh()
    io.save("./{specimen.name}.ply", shells.to_ply(mesh))
    io.save("./{specimen.name}.png", picture.draw(mesh))
    Console.print("{specimen.name}: {specimen.adult_age} steps, {mesh.faces.size} faces")
    if wants_solid { save_solid(shell, specimen.name) }
  }

  0
}

fn save_solid(shell: Shell, name: Str) {
  solid = shell.solid_at(shell.age(), size, wall)
  io.save("./{name}-solid.stl", shells.to_stl(solid.mesh))
  io.save("./{name}-solid.png", picture.draw(solid.mesh))
  Console.print("{name}-solid: {solid.volume.to_fixed(0)} cubic mm, {solid.mesh.faces.size} faces")
}
