// The triangles that a shell is handed over as.

import vectors { vec3 }
import ./numbers { Vector }

// An sRGB color.
pub data Color { red: u8, green: u8, blue: u8 }

// Takes a color as it's written in CSS, such as 0xffeedd.
pub fn Color.hex(rgb: HexColor) -> Color {
  Color { red: u8(rgb >> 16), green: u8((rgb >> 8) & 255), blue: u8(rgb & 255) }
}

pub type HexColor = Int where 0 <= it <= 0xffffff

// Returns the three channels, from 0 to 255, in a form that can be blended.
internal fn Color.levels(self) -> Vector { vec3(F64(@red), F64(@green), F64(@blue)) }

internal fn Color.nearest(levels: Vector) -> Color {
  Color { red: channel(levels.x), green: channel(levels.y), blue: channel(levels.z) }
}

fn channel(level: F64) -> u8 { u8(level.round().to_int_clamped(0, 255)) }

// The normal has a length of 1, and points out of the shell.
pub data Vertex { position: Vector, normal: Vector, color: Color }

// Three positions in a mesh's vertices, counterclockwise as seen from outside.
pub type Corners = [Size; 3]

// A triangle, and the growth step that made it.
pub data Face { corners: Corners, step: Size }

pub data Mesh { vertices: List<Vertex>, faces: List<Face> }

// Whether this mesh's vertices and faces are the first of these, unchanged.
pub spec fn Mesh.begins(self, vertices: [Vertex], faces: [Face]) -> Bool {
  @vertices.size <= vertices.size
    and @faces.size <= faces.size
    and identical(@vertices, vertices[..@vertices.size])
    and @faces == faces[..@faces.size]
}

pub spec fn Mesh.has_no_step_after(self, age: Int) -> Bool {
  every face in @faces { face.step <= age }
}
