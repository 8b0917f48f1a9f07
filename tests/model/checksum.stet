// Sums up a mesh, so that a test can tell whether it has changed at all.

import crc { crc32 }
import shells { Mesh, to_ply }

// It's the CRC-32 of the PLY text, which has every position, normal, color and step.
pub fn checksum_of(mesh: Mesh) -> Text { crc32(0, to_ply(mesh)).hex(8) }

pub fn summary_of(mesh: Mesh) -> Text {
  "{mesh.vertices.size} vertices, {mesh.faces.size} faces, checksum {checksum_of(mesh)}"
}
