import vectors { vec3 }
import ../shells { Color, Face, Mesh, Vertex, to_ply }

test "a PLY file has each vertex's position, normal and color, and each face's step" {
  vertices = [vec3(0.0, 0.0, 0.0), vec3(1.5, 0.0, 0.0), vec3(0.0, 0.1, -2.0)].map(position => {
    Vertex { position, normal: vec3(0.0, 0.6, -0.8), color: Color.hex(0xff8001) }
  })

  lines = to_ply(Mesh { vertices, faces: [Face { corners: [0, 2, 1], step: 7 }] })
    .lines()
    .map(line => Text(line))
  expect lines[..3] == ["ply", "format ascii 1.0", "element vertex 3"]
  expect lines[3..9] == ["x", "y", "z", "nx", "ny", "nz"].map(name => "property float {name}")
  expect lines[9..12] == ["red", "green", "blue"].map(name => "property uchar {name}")
  expect lines[12..] == [
    "element face 1",
    "property list uchar int vertex_indices",
    "property int step",
    "end_header",
    "0 0 0 0 0.6 -0.8 255 128 1",
    "1.5 0 0 0 0.6 -0.8 255 128 1",
    "0 0.1 -2 0 0.6 -0.8 255 128 1",
    "3 0 2 1 7",
  ]
}
