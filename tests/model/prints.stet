// Makes a full-size solid for a script, and judges it as a printer would get it.

import shells { Fill, Hole, Mesh, Shell, Solid, to_stl }
import specimens { Specimen }
import ./closed { flaw_of, volume_of }
import ./stl { read_stl }
import ./walls { Order, wall_fault_of }

// The model of the wall is slow, so it judges one face in this many.
const stride = 101

// A solid, how long it took to make from the grown shell, and its STL file as read back.
pub data Print { order: Order, shell: Shell, solid: Solid, took: Duration, from_stl: Mesh }

pub fn Print.new(order: Order) -> Print {
  var shell = Shell(order.recipe)
  shell.grow_to(order.age)
  start = Clock.monotonic()
  solid = shell.solid_at(order.age, order.size, order.wall, order.fill, order.hole)
  took = Clock.monotonic() - start
  Print { order, shell, took, from_stl: read_stl(to_stl(solid.mesh)), solid }
}

pub fn Print.fault(self) -> Str? {
  if flaw_of(@from_stl) is some(flaw) { return flaw.name }
  if (volume_of(@from_stl) / @solid.volume - 1.0).abs() > 1e-3 {
    return "the file has another volume"
  }

  wall_fault_of(@order, @solid, stride)?.name
}

// It's an adult at the size and wall for which README.md limits the time and the faces.
pub fn Print.of_specimen(specimen: Specimen, fill: Fill, hole: Hole? = none) -> Print {
  Print(Order {
    recipe: specimen.recipe(),
    age: specimen.adult_age,
    size: 30.0,
    wall: 0.8,
    fill,
    hole,
  })
}

// Holds a specimen to those limits too.
pub fn Print.specimen_fault(self) -> Str? {
  if @took >= 10s { return "it took ten seconds" }
  if @solid.mesh.faces.size >= 1_000_000 { return "it has a million faces" }
  @fault()
}
