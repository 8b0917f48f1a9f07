// Writes a mesh as a binary STL file, which is what a printer's software reads.

import ./mesh { Mesh }
import ./numbers { Vector }

// It mustn't begin with "solid", or a reader may take the file for the text kind of STL.
const title = "Grown by the shells package"

pub fn encode(mesh: Mesh) -> List<u8> {
  var file = copy title.bytes
  file.grow_to(80, 0)
  file.put_le32(u32(mesh.faces.size))
  for face in mesh.faces {
    a = mesh.vertices[face.corners[0]].position
    b = mesh.vertices[face.corners[1]].position
    c = mesh.vertices[face.corners[2]].position
    for vector in [(b - a).cross(c - a).normalize_or_zero(), a, b, c] { put(edit file, vector) }
    file.put_le16(0)  // The face has no attributes.
  }

  file
}

fn put(edit file: List<u8>, vector: Vector) {
  rounded = vector.to_f32()
  file.put_le32(rounded.x.bits())
  file.put_le32(rounded.y.bits())
  file.put_le32(rounded.z.bits())
}
