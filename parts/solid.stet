// Turns a shell's mesh into a solid that can be printed.
//
// The solid is all that's within `reach` of the surface, with its sealed pockets filled. Lengths
// here are in walls, until the vertices are made.

import vectors { vec3 }
import ./lattice { spacing }
import ./mesh { Face, Mesh, Vertex }
import ./numbers { Vector }
import ./skin { Skin }
import ./surface { Surface }

// The mesh is in millimeters, and the volume is in cubic millimeters.
pub data Solid { mesh: Mesh, volume: F64 }

pub type CannotMakeSolid = bad_size | bad_wall | age_not_reached

CannotMakeSolid is Shown {
  fn text(self) -> Text {
    match self {
      :bad_size => "the size isn't from 1 to 1,000 mm"
      :bad_wall => "the wall isn't from a hundredth to a quarter of the size"
      :age_not_reached => "the shell hasn't been that age"
    }
  }
}

// How far the skin's points are from the surface. It has to be over a half, since a flat face cuts
// the corner between them. But a point of a tetrahedron is always near enough to its corners that,
// if they're all d from the surface, it's at least √(d² - r²), where r is the radius of the ball
// around the tetrahedron. Between this and `spacing`, that comes to just over a half.
const reach = 0.55

// It's a hundredth, less enough that rounding doesn't refuse a wall of 0.011 at a size of 1.1.
const thinnest_wall = 0.009_999_999_999_999_99

internal fn Solid.around(take mesh: Mesh, size: F64, wall: F64) -> Solid fails CannotMakeSolid {
  if not (1.0 <= size <= 1000.0) { fail :bad_size }
  if not (size * thinnest_wall <= wall <= size / 4.0) { fail :bad_wall }

  surface = Surface(mesh, size / wall - 1.0)
  skin = Skin(surface.extent() + vec3(reach, reach, reach), point => height_at(point, surface))
  printed = colored(skin, surface, wall)
  Solid { mesh: printed, volume: volume_of(printed) }
}

// Past one edge of the lattice from the skin, all that matters is that a point is outside it.
fn height_at(point: Vector, surface: Surface) -> F64 {
  spot = surface.nearest_within(point, reach + spacing) else return spacing
  (point - spot.position).length() - reach
}

fn colored(skin: Skin, surface: Surface, wall: F64) -> Mesh {
  var vertices = List<Vertex>(), steps = List<Size>()
  for point in skin.points {
    spot = surface.nearest(point.position)
    normal = unit(point.position - spot.position)
    vertices.push(Vertex { position: point.position * wall, normal, color: surface.color_at(spot) })
    steps.push(surface.step_at(spot))
  }

  lean_outward(edit vertices, skin)
  Mesh { vertices, faces: skin.triangles.map(corners => Face { corners, step: steps[corners[0]] }) }
}

// A normal points straight away from the surface, so in a sharp crease it can be behind a face on
// the other side. Leaning it along its own edge of the lattice brings it forward of all its faces.
fn lean_outward(edit vertices: [Vertex], skin: Skin) {
  for corners in skin.triangles {
    [a, b, c] = corners
    start = vertices[a].position
    facing = (vertices[b].position - start).cross(vertices[c].position - start)
    for corner in corners {
      (normal, outward) = (vertices[corner].normal, skin.points[corner].outward)
      lean = 0.01 - normal.dot(facing) / outward.dot(facing)
      if lean > 0.0 {
        vertices[corner].normal = (normal + outward * lean).normalize() else outward
      }
    }
  }
}

fn unit(vector: Vector) -> Vector { vector.normalize() else panic("the skin is off the surface") }

// Adds up the pyramids between each face and the origin.
fn volume_of(mesh: Mesh) -> F64 {
  var total = 0.0
  for face in mesh.faces {
    [a, b, c] = face.corners
    total += mesh.vertices[a].position.dot(
      mesh.vertices[b].position.cross(mesh.vertices[c].position)
    )
  }

  total / 6.0
}
