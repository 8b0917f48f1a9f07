// Shows that the judge of solids finds each flaw.

import vectors { vec3 }
import ../shells { Color, Corners, Face, Mesh, Vector, Vertex }
import ./model/closed { flaw_of, volume_of }

const points = [vec3(0.0, 0.0, 0.0), vec3(1.0, 0.0, 0.0), vec3(0.0, 2.0, 0.0), vec3(0.0, 0.0, 3.0)]
const sides: List<Corners> = [[0, 2, 1], [0, 1, 3], [0, 3, 2], [1, 2, 3]]

fn mesh_of(positions: [Vector], triangles: [Corners]) -> Mesh {
  Mesh {
    vertices: positions.map(position => Vertex { position, normal: position, color: Color.hex(0) }),
    faces: triangles.map(corners => Face { corners, step: 0 }),
  }
}

test "the judge passes a tetrahedron, and not one that's damaged" {
  expect flaw_of(mesh_of(points, sides)) is none and volume_of(mesh_of(points, sides)) == 1.0
  expect flaw_of(mesh_of(points, sides[1..])) == :open_edge
  expect flaw_of(mesh_of(points, sides + sides[..1])) == :shared_edge
  expect flaw_of(mesh_of(points.map(point => -point), sides)) == :inside_out
  expect flaw_of(mesh_of(points[..3] + [vec3(0.5, 0.0, 0.0)], sides)) == :no_area
}

test "the judge refuses two tetrahedra, even if they share a corner" {
  both = points + points.map(point => point - points[3])
  apart: List<Corners> = [[4, 6, 5], [4, 5, 7], [4, 7, 6], [5, 6, 7]]
  joined: List<Corners> = [[4, 6, 5], [4, 5, 0], [4, 0, 6], [5, 6, 0]]
  expect flaw_of(mesh_of(both, sides + apart)) == :not_one_piece
  expect flaw_of(mesh_of(both[..7], sides + joined)) == :pinched
}

test "the judge refuses a dent that comes out of the other side" {
  dented = sides[..3] + [[1, 2, 4], [2, 3, 4], [3, 1, 4]]
  expect flaw_of(mesh_of(points + [vec3(0.1, 0.1, 0.1)], dented)) is none
  expect flaw_of(mesh_of(points + [vec3(0.4, 0.4, -0.1)], dented)) == :crosses
}
