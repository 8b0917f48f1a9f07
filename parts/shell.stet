// A shell that grows one ring at a time.

part stages

import ./band { Band }
import ./history { History, are_below }
import ./hole { Hole }
import ./interior { Interior }
import ./mesh { Face, Mesh, Vertex }
import ./numbers { is_within, largest_coordinate }
import ./patch { Patch, are_all_below }
import ./pigment { Stain, color_at }
import ./recipe { CannotGrow, Recipe }
import ./solid { CannotMakeSolid, Fill, Solid }
import ./triangle { Plane }
import ./trimming { trim }

// When trimming, points closer than this fraction of the shell's size count as touching. It's far
// above rounding error, and far below the finest detail that a recipe may have.
const closeness = 1e-10

pub type Shell { history: History, lip: Lip }
  claim @history.steps() > 0
  claim are_all_below(@lip.numbers, @history.vertices.size)
  claim @recipe().has_rims_to(@age() + 1)
  // Nothing but its recipe and its age decides what a shell holds.
  claim identical(
    stage_of(@recipe(), @history.steps()),
    some(Stage { history: @history, lip: @lip }),
  )
  claim every age in 0..=@age() { identical(@mesh_at(age), mesh_for(@recipe(), age)) }
  claim every method {
    @keeps(old self) and identical(@recipe(), (old self).recipe())
  }

pub spec fn Shell.recipe(self) -> Recipe { @lip.recipe }

// Whether all that the earlier shell had laid is still here, unchanged and in the same places.
spec fn Shell.keeps(self, earlier: Shell) -> Bool {
  @age() >= earlier.age()
    and @vertices().size >= earlier.vertices().size
    and @faces().size >= earlier.faces().size
    and identical(@vertices()[..earlier.vertices().size], earlier.vertices())
    and @faces()[..earlier.faces().size] == earlier.faces()
    and every age in 0..=earlier.age() { identical(@mesh_at(age), earlier.mesh_at(age)) }
}

// The one mesh that a recipe has at an age, however a shell got there.
pub spec fn mesh_for(recipe: Recipe, age: Size) -> Mesh? {
  stage = try stage_of(recipe, age + 1)
  stage.history.mesh_at(age)
}

// The growing edge. It makes each step's faces, and can't reach the ones that are already laid.
type Lip {
  recipe: Recipe,
  interior: Interior,
  stains: List<Stain>,
  plane: Plane,  // The one that the rim lies in.
  rim: List<Vertex>,
  numbers: List<Size?>,  // Where each vertex of the rim is in the mesh, if a face has used it.
}

// Starts a shell at age 0, which is a pointed tip that ends in the first rim.
pub fn Shell.new(recipe: Recipe) -> Shell fails CannotGrow {
  claim succeeds == recipe.has_rims_to(1)
  claim if succeeds { identical(result.recipe(), recipe) }
  claim if succeeds {
    result.age() == 0 and every face in result.faces() { face.step == 0 }
  }

  prove recipe.has_rims_to(1) == (recipe.rim_at(0) succeeds and recipe.rim_at(1) succeeds)
  var history = History.new(), lip = Lip(recipe)
  spec first = Stage { history, lip }
  prove identical(stage_of(recipe, 0), some(first))
  lay_step(edit history, edit lip)
  prove identical(next_stage(first), some(Stage { history, lip }))
  prove identical(stage_of(recipe, 1), some(Stage { history, lip }))
  Shell { history, lip }
}

// The number of the latest step.
pub fn Shell.age(self) -> Size { @history.steps() - 1 }

// Adds one ring. If it fails, the shell is as it was.
pub fn Shell.grow(edit self) fails CannotGrow {
  claim succeeds == @recipe().has_rims_to((old self).age() + 2)
  claim if fails { identical(self, old self) } else { @age() == (old self).age() + 1 }
  claim every face in @faces()[(old self).faces().size..] { face.step == @age() }

  lay_step(edit @history, edit @lip)
}

// Grows until the shell is at least that old. If it fails, the shell keeps the steps that worked.
pub fn Shell.grow_to(edit self, age: Size) fails CannotGrow {
  claim succeeds == @recipe().has_rims_to(age + 1)
  claim if succeeds { @age() == max(age, (old self).age()) }

  while @age() < age { @grow() }
}

// These two copy nothing, and only ever get longer. So a game need only upload their new ends.
pub fn Shell.vertices(self) -> [Vertex] { @history.vertices }
pub fn Shell.faces(self) -> [Face] { @history.faces }

pub fn Shell.mesh(self) -> Mesh {
  claim identical(some(result), @mesh_at(@age()))

  Mesh { vertices: @history.vertices, faces: @history.faces }
}

// Returns the mesh as it was at that age, or none if the shell isn't that old yet.
pub fn Shell.mesh_at(self, age: Size) -> Mesh? {
  claim (result is not none) == (age <= @age())

  // It's the start of today's mesh, with all the faces of that step and the earlier ones.
  claim if result is some(mesh) {
    mesh.begins(@vertices(), @faces())
      and every i, face in @faces() { (i < mesh.faces.size) == (face.step <= age) }
  }

  claim if result is some(mesh) {
    every face in mesh.faces {
      face.step <= age and are_below(face.corners, mesh.vertices.size)
    }
  }

  @history.mesh_at(age)
}

// Returns a solid to print, of the shell as it was at that age. The size, the wall and any hole
// are in millimeters. Any numbers may be passed, since those that are out of range are refused.
pub fn Shell.solid_at(
  self,
  age: Int,
  size: F64,
  wall: F64,
  fill: Fill = :hollow,
  hole: Hole? = none,
) -> Solid fails CannotMakeSolid {
  spec is_reached = 0 <= age <= @age()
  spec is_size_ok = 1.0 <= size <= 1000.0

  claim (fails :age_not_reached) == not is_reached
  claim (fails :bad_size) == (is_reached and not is_size_ok)

  // A hundredth is always accepted, and a wall that's under it by more than rounding never is.
  claim if fails :bad_wall { not (size / 100.0 <= wall <= size / 4.0) }
  claim if succeeds { size * 0.009_999_999_999 <= wall <= size / 4.0 }

  // A hole's numbers are the reason only if they're out of range, and then there's never a solid.
  spec is_width_ok = if hole is some(asked) { wall <= asked.width <= size / 4.0 } else { true }
  spec are_ends_ok = if hole is some(asked) {
    asked.from != asked.to and is_within(asked.from, size) and is_within(asked.to, size)
  } else {
    true
  }

  claim if fails :bad_hole_width { not is_width_ok }
  claim if fails :bad_hole_ends { not are_ends_ok }
  claim if succeeds { is_width_ok and are_ends_ok }

  // If no hole is asked for, none is ever the reason.
  claim if hole is none {
    never (fails :hole_misses | :hole_is_sealed | :hole_leaves_thin_part | :hole_cuts_apart)
  }

  // Nothing that was laid later shows in it.
  claim if succeeds {
    every face in result.mesh.faces { face.step <= age }
  }

  if not (0 <= age <= @age()) { fail :age_not_reached }
  mesh = @mesh_at(age) else panic("it has been that age")
  Solid.of(@lip.recipe, age, mesh, size, wall, fill, hole)
}

// Two shells of one recipe give the same solid for an age, however far each has grown since.
pub proof fn solids_agree(
  a: Shell,
  b: Shell,
  age: Size,
  size: F64,
  wall: F64,
  fill: Fill,
  hole: Hole?,
) {
  require identical(a.recipe(), b.recipe()), age <= a.age(), age <= b.age()

  claim if a.solid_at(age, size, wall, fill, hole) returns first {
    if b.solid_at(age, size, wall, fill, hole) returns second { identical(first, second) }
  }
}

fn lay_step(edit history: History, edit lip: Lip) fails CannotGrow {
  proved require are_all_below(lip.numbers, history.vertices.size)

  spec step = (old history).steps()

  claim succeeds == (lip.recipe.rim_at(step) succeeds and lip.recipe.rim_at(step + 1) succeeds)
  claim identical(lip.recipe, old lip.recipe)
  claim if fails { identical(history, old history) and identical(lip, old lip) }
  claim if succeeds {
    history.steps() == step + 1 and are_all_below(lip.numbers, history.vertices.size)
  }

  patch = lip.advance(history.steps(), history.vertices.size)
  history.add_step(patch.vertices, patch.triangles)
}

// Before step 0, the tip stands in for the rim.
fn Lip.new(recipe: Recipe) -> Lip {
  plane = Plane { point: recipe.tip(), normal: recipe.frame_at(0).forward }
  tip = Vertex { position: plane.point, normal: -plane.normal, color: recipe.color }
  stains = recipe.pigments.map(pigment => Stain(pigment, recipe.opening))
  Lip { recipe, interior: Interior(), stains, plane, rim: [tip], numbers: [none] }
}

// Moves on to the rim of `step`, and returns what that adds to a mesh of `vertex_count` vertices.
fn Lip.advance(edit self, step: Size, vertex_count: Size) -> Patch fails CannotGrow {
  proved require are_all_below(@numbers, vertex_count)

  claim succeeds == (@recipe.rim_at(step) succeeds and @recipe.rim_at(step + 1) succeeds)
  claim identical(@recipe, old @recipe)
  claim if fails { identical(self, old self) }
  claim if succeeds {
    result.first_number == vertex_count
      and are_all_below(@numbers, vertex_count + result.vertices.size)
  }

  rim = @next_rim(step)
  band = Band(@rim, rim, @recipe.opening.is_clockwise(), @recipe.growth.is_left_handed)
  panels = band.panels()
  tolerance = closeness * largest_coordinate(band.vertices.map(vertex => vertex.position))
  var patch = Patch(vertex_count, @numbers + List<Size?>.filled(rim.size, none))
  for i, trimmed in trim(@interior, panels, band.footprint, tolerance) {
    match trimmed {
      :whole => patch.add_whole(band, band.triangles[i])
      :pieces(pieces) => for piece in pieces { patch.add_piece(band, band.triangles[i], piece) }
    }
  }

  frame = @recipe.frame_at(step)
  plane = Plane { point: frame.center, normal: frame.forward }
  @interior.add_slab(@plane, plane, panels)
  @plane = plane
  @numbers = copy patch.numbers[@rim.size..]
  @rim = rim
  patch
}

// A normal depends on the rim to come as well as the one before. Looking ahead in the recipe means
// that it never has to be corrected.
fn Lip.next_rim(edit self, step: Size) -> List<Vertex> fails CannotGrow {
  points = @recipe.rim_at(step)
  later = @recipe.rim_at(step + 1)

  // Nothing can fail from here on, so a step that's refused has changed nothing.
  for edit stain in @stains { stain.advance(@recipe.opening, step) }
  forward = @recipe.frame_at(step).forward
  side = if @recipe.is_clockwise() { -1.0 } else { 1.0 }
  List.filled_by(points.size, i => {
    along = points[(i + 1) % points.size] - points[(i + points.size - 1) % points.size]
    ahead = later[i] - @rim[if step == 0 { 0 } else { i }].position

    // Where the rim is pressed against the pillar, it can double back and have no direction.
    normal = (along.cross(ahead) * side).normalize() else forward
    Vertex { position: points[i], normal, color: color_at(i, @recipe.color, @stains) }
  })
}
