// Writes a mesh as a PLY file, which Blender, MeshLab and three.js read.

import ./mesh { Mesh }

pub fn encode(mesh: Mesh) -> Text {
  var text = """
    ply
    format ascii 1.0
    element vertex {mesh.vertices.size}
    property float x
    property float y
    property float z
    property float nx
    property float ny
    property float nz
    property uchar red
    property uchar green
    property uchar blue
    element face {mesh.faces.size}
    property list uchar int vertex_indices
    property int step
    end_header

    """

  for vertex in mesh.vertices {
    for vector in [vertex.position.to_f32(), vertex.normal.to_f32()] {
      text.add("{vector.x} {vector.y} {vector.z} ")
    }

    text.add("{vertex.color.red} {vertex.color.green} {vertex.color.blue}\n")
  }

  for face in mesh.faces {
    [a, b, c] = face.corners
    text.add("3 {a} {b} {c} {face.step}\n")
  }

  text
}
