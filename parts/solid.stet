// Turns a shell's mesh into a solid that can be printed.
//
// The solid is all that's within `reach` of the surface, with its sealed pockets filled. Lengths
// here are in walls, until the vertices are made.

import vectors { vec3 }
import ./body { Body }
import ./core { Core, reach }
import ./drill { Drill }
import ./field { Field }
import ./hole { Hole }
import ./lattice { Node }
import ./lid { Lid }
import ./mesh { Face, Mesh, Vertex }
import ./recipe { Recipe }
import ./skin { Skin }
import ./surface { Surface }
import ./thinness { is_thin_after_drilling, is_thin_before_drilling }

// The mesh is in millimeters, and the volume is in cubic millimeters.
pub data Solid { mesh: Mesh, volume: F64 }

// A filled solid also holds all the space that the rim has swept, so its opening has a flat lid.
pub type Fill = hollow | filled

pub type CannotMakeSolid =
  | bad_size
  | bad_wall
  | age_not_reached
  | not_one_piece
  | bad_hole_width
  | bad_hole_ends
  | hole_misses
  | hole_is_sealed
  | hole_leaves_thin_part
  | hole_cuts_apart

CannotMakeSolid is Shown {
  fn text(self) -> Text {
    match self {
      :bad_size => "the size isn't from 1 to 1,000 mm"
      :bad_wall => "the wall isn't from a hundredth to a quarter of the size"
      :age_not_reached => "the shell hasn't been that age"
      :not_one_piece => "the shell is so fine that its mesh is empty or in pieces"
      :bad_hole_width => "the hole's width isn't from one wall to a quarter of the size"
      :bad_hole_ends => "the hole's ends must differ, and have no coordinate beyond the size"
      :hole_misses => "the hole misses the solid"
      :hole_is_sealed => "the hole is sealed inside the solid, with no way out"
      :hole_leaves_thin_part => "the hole would leave a part that's thinner than the wall"
      :hole_cuts_apart => "the hole would cut the solid in pieces, or leave none of it"
    }
  }
}

// It's a hundredth, less enough that rounding doesn't refuse a wall of 0.011 at a size of 1.1.
const thinnest_wall = 0.009_999_999_999_999_99

// `mesh` is the one that the recipe has at that age.
internal fn Solid.of(
  recipe: Recipe,
  age: Size,
  take mesh: Mesh,
  size: F64,
  wall: F64,
  fill: Fill,
  hole: Hole?,
) -> Solid fails CannotMakeSolid {
  claim if succeeds and (old mesh).has_no_step_after(age) { result.mesh.has_no_step_after(age) }

  if not (1.0 <= size <= 1000.0) { fail :bad_size }
  if not (size * thinnest_wall <= wall <= size / 4.0) { fail :bad_wall }
  if hole is some(asked) {
    if not (wall <= asked.width <= size / 4.0) { fail :bad_hole_width }
    if not asked.has_ends_within(size) { fail :bad_hole_ends }
  }

  // Growing leaves out any face that's too narrow to trim. In a very fine shell, that can be all
  // the faces of a step.
  if mesh.faces.is_empty() { fail :not_one_piece }
  surface = Surface(mesh, size / wall - 1.0)
  lid = if fill is :filled { lid_of(recipe, age, surface) } else { none }
  core = Core { surface, lid }
  field = Field(core.extent() + vec3(reach, reach, reach), point => core.height_at(point))
  skin = Skin(field, point => core.height_at(point))
  if not skin.is_one_piece() { fail :not_one_piece }

  printed = match hole {
    some(asked) => drilled(asked.in_walls(wall), core, field, skin, wall)
    none => colored(skin, core, none, wall)
  }

  Solid { mesh: printed, volume: volume_of(printed) }
}

// The field and the skin are those of the undrilled solid.
fn drilled(hole: Hole, core: Core, field: Field, skin: Skin, wall: F64) -> Mesh
    fails CannotMakeSolid {
  if skin.points.all(point => hole.gap_to(point.position) > 0.0) {
    // The whole hole is on one side of the skin.
    if field.holds(Node.near(hole.from)) { fail :hole_is_sealed }
    fail :hole_misses
  }

  drill = Drill(hole, core, Body(field, skin))
  if is_thin_before_drilling(drill, skin) { fail :hole_leaves_thin_part }

  (drilled_field, drilled_skin) = drill.finish()
  if not drilled_skin.is_one_piece() { fail :hole_cuts_apart }
  if is_thin_after_drilling(hole, skin, drilled_skin, drilled_field) { fail :hole_leaves_thin_part }
  colored(drilled_skin, core, drill, wall)
}

fn lid_of(recipe: Recipe, age: Size, surface: Surface) -> Lid {
  rim = recipe.rim_at(age) catch _ { panic("a shell has grown this rim") }
  Lid(rim.map(point => surface.place(point)), recipe.frame_at(age).forward)
}

// The lid or the drill may give a vertex its normal, but only the surface has colors and steps.
fn colored(skin: Skin, core: Core, drill: read Drill?, wall: F64) -> Mesh {
  claim every age: Int {
    if core.surface.mesh.has_no_step_after(age) { result.has_no_step_after(age) }
  }

  var vertices = List<Vertex>(), steps = List<Size>()
  for crossing in skin.points {
    point = crossing.position
    spot = core.surface.nearest(point)
    on_core = core.lid_within(point, (spot.position - point).length()) else spot.position
    nearest = drill?.center_for(point) else on_core
    normal = (point - nearest).normalize() else panic("the skin is half a wall from the core")
    vertices.push(Vertex { position: point * wall, normal, color: core.surface.color_at(spot) })
    steps.push(core.surface.step_at(spot))
  }

  lean_outward(edit vertices, skin)
  Mesh { vertices, faces: skin.triangles.map(corners => Face { corners, step: steps[corners[0]] }) }
}

// A normal points straight away from the surface, so in a sharp crease it can be behind a face on
// the other side. Leaning it along its own edge of the lattice brings it forward of all its faces.
fn lean_outward(edit vertices: [Vertex], skin: Skin) {
  for corners in skin.triangles {
    [a, b, c] = corners
    start = vertices[a].position
    facing = (vertices[b].position - start).cross(vertices[c].position - start)
    for corner in corners {
      (normal, outward) = (vertices[corner].normal, skin.points[corner].outward)
      lean = 0.01 - normal.dot(facing) / outward.dot(facing)
      if lean > 0.0 {
        vertices[corner].normal = (normal + outward * lean).normalize() else outward
      }
    }
  }
}

// Adds up the pyramids between each face and the origin.
fn volume_of(mesh: Mesh) -> F64 {
  var total = 0.0
  for face in mesh.faces {
    [a, b, c] = face.corners
    total += mesh.vertices[a].position.dot(
      mesh.vertices[b].position.cross(mesh.vertices[c].position)
    )
  }

  total / 6.0
}
