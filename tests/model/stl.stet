// Reads a binary STL file back, as a printer's software would.

import shells { Color, Corners, Face, Mesh, Vector, Vertex }
import vectors { vec3 }

// Joins corners that have the same position. The mesh has no normals, colors or steps.
pub fn read_stl(file: [u8]) -> Mesh {
  count = Int(word_at(file, 80))
  if file.size != 84 + 50 * count { panic("the file's size doesn't fit its count of faces") }

  var mesh = Mesh { vertices: [], faces: [] }, numbers = Map<(u64, u64, u64), Size>()
  for i in 0..count {
    var corners: Corners = [0; 3]
    for corner in 0..3 {
      at = 84 + 50 * i + 12 * (corner + 1)
      position = vec3(float_at(file, at), float_at(file, at + 4), float_at(file, at + 8))
      key = (position.x.bits(), position.y.bits(), position.z.bits())
      corners[corner] = numbers.get_or_insert(key, mesh.vertices.size)
      if corners[corner] == mesh.vertices.size {
        mesh.vertices.push(Vertex { position, normal: Vector.zero(), color: Color.hex(0) })
      }
    }

    mesh.faces.push(Face { corners, step: 0 })
  }

  mesh
}

// Adding 0 turns -0 into 0, which is the same position.
fn float_at(file: [u8], at: Int) -> F64 { F64(F32.from_bits(word_at(file, at))) + 0.0 }

fn word_at(file: [u8], at: Int) -> u32 { file.le32(at) else panic("the file is cut short") }
