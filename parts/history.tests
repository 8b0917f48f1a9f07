import vectors { vec3 }
import ./mesh { Color }

fn vertices_at(xs: [F64]) -> List<Vertex> {
  xs.map(x => Vertex {
    position: vec3(x, 0.0, 0.0),
    normal: vec3(0.0, 1.0, 0.0),
    color: Color.hex(0x102030),
  })
}

expect Color.hex(0x102030) == Color { red: 0x10, green: 0x20, blue: 0x30 }

test "each age has the faces of its own step and the earlier ones" {
  var history = History.new()
  expect history.mesh_at(0) is none

  history.add_step(vertices_at([0.0, 1.0, 2.0]), [[0, 1, 2]])
  history.add_step([], [])
  history.add_step(vertices_at([3.0]), [[2, 1, 3], [3, 1, 0]])

  first = Mesh {
    vertices: vertices_at([0.0, 1.0, 2.0]),
    faces: [Face { corners: [0, 1, 2], step: 0 }],
  }

  expect history.mesh_at(0) == first and history.mesh_at(1) == first
  expect history.mesh_at(2)?.vertices == vertices_at([0.0, 1.0, 2.0, 3.0])
  expect history.faces.map(face => face.step) == [0, 2, 2]
  expect history.mesh_at(3) is none
}
