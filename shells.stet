// Grows shells, horns and tusks, by enlarging and turning an opening one step at a time.

pub module

import ./parts/growth
import ./parts/hole
import ./parts/mesh
import ./parts/numbers
import ./parts/opening
import ./parts/pigment
import ./parts/ply
import ./parts/recipe as recipes
import ./parts/rhythm
import ./parts/sculpture
import ./parts/shell
import ./parts/solid
import ./parts/stl
import ./parts/waves

// Returns the mesh of a shell that has grown for `age` steps. To watch one grow, keep a Shell.
pub fn grow(recipe: Recipe, age: Size) -> Mesh fails CannotGrow {
  // It's the mesh that any Shell has at that age, and it begins with each younger one.
  claim if succeeds { identical(some(result), shell.mesh_for(recipe, age)) }
  claim if succeeds {
    every younger in 0..=age {
      shell.mesh_for(recipe, younger) is some(start) and start.begins(result.vertices, result.faces)
    }
  }

  claim if succeeds {
    every face in result.faces {
      face.step <= age and every corner in face.corners { corner < result.vertices.size }
    }
  }

  // It's refused only if a rim is, and a ring needs the rim after it too.
  claim succeeds == recipe.has_rims_to(age + 1)

  var grown = Shell.new(recipe)
  grown.grow_to(age)
  grown.mesh()
}

// Returns the text of an ASCII PLY file, with normals, colors, and a `step` property on each face.
pub fn to_ply(grown: Mesh) -> Text { ply.encode(grown) }

// Returns the bytes of a binary STL file, which has just the shape, with no colors or steps.
pub fn to_stl(printed: Mesh) -> List<u8> { stl.encode(printed) }

pub type Shell = shell.Shell
pub type Recipe = recipes.Recipe
pub type CannotGrow = recipes.CannotGrow

pub type Solid = solid.Solid
pub type Fill = solid.Fill
pub type Hole = hole.Hole
pub type CannotMakeSolid = solid.CannotMakeSolid

pub type Finite = numbers.Finite
pub type Positive = numbers.Positive
pub type AtLeastOne = numbers.AtLeastOne
pub type Fraction = numbers.Fraction
pub type Count = numbers.Count
pub type Vector = numbers.Vector

pub type Point = opening.Point
pub type Detail = opening.Detail
pub type Opening = opening.Opening
pub type BadOpening = opening.BadOpening

pub type Growth = growth.Growth
pub type Turn = growth.Turn
pub type StepsPerTurn = growth.StepsPerTurn

pub type Rhythm = rhythm.Rhythm
pub type Ribs = sculpture.Ribs
pub type Spines = sculpture.Spines
pub type Spurts = sculpture.Spurts
pub type Bulge = sculpture.Bulge

pub type Pigment = pigment.Pigment
pub type Gland = pigment.Gland
pub type Waves = waves.Waves

pub type Mesh = mesh.Mesh
pub type Vertex = mesh.Vertex
pub type Face = mesh.Face
pub type Corners = mesh.Corners
pub type Color = mesh.Color
pub type HexColor = mesh.HexColor
