import vectors { vec3 }
import ../shells { Color, Face, Mesh, Vertex, to_stl }

fn mesh_of(take faces: List<Face>) -> Mesh {
  vertices = [vec3(0.0, 0.1, 0.0), vec3(1.5, 0.1, 0.0), vec3(0.0, 0.1, -2.0)].map(position => {
    Vertex { position, normal: vec3(0.0, 0.6, -0.8), color: Color.hex(0xff8001) }
  })

  Mesh { vertices, faces }
}

fn floats_at(file: [u8], start: Size, count: Size) -> List<F32> {
  List.filled_by(
    count,
    i => F32.from_bits(file.le32(start + 4 * i) else panic("the file is short")),
  )
}

test "an STL file has each face's own normal and its corners" {
  faces: List<Face> = [Face { corners: [0, 2, 1], step: 7 }, Face { corners: [1, 2, 0], step: 8 }]
  file = to_stl(mesh_of(faces))
  expect not file.starts_with("solid") and file.size == 184 and file.le32(80) == 2
  expect floats_at(file, 84, 12) == [0.0, -1.0, 0.0, 0.0, 0.1, 0.0, 0.0, 0.1, -2.0, 1.5, 0.1, 0.0]
  expect floats_at(file, 134, 12) == [0.0, 1.0, 0.0, 1.5, 0.1, 0.0, 0.0, 0.1, -2.0, 0.0, 0.1, 0.0]
  expect file.le16(132) == 0 and file.le16(182) == 0
}

test "a face with no area gets a normal of zero, and not a NaN" {
  expect floats_at(to_stl(mesh_of([Face { corners: [0, 1, 1], step: 0 }])), 84, 3) == [0.0; 3]
}
