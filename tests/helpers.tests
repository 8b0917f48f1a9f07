import vectors { vec2 }
import ../shells { Face, Mesh, Point, Vector }

pub fn rectangle(width: F64, height: F64) -> List<Point> {
  [vec2(0.0, 0.0), vec2(width, 0.0), vec2(width, height), vec2(0.0, height)]
}

pub fn corners_of(mesh: Mesh, face: Face) -> [Vector; 3] {
  [a, b, c] = face.corners
  [mesh.vertices[a].position, mesh.vertices[b].position, mesh.vertices[c].position]
}

// It's as long as the triangle's area, and points out of its counterclockwise side.
pub fn area_vector(corners: [Vector; 3]) -> Vector {
  (corners[1] - corners[0]).cross(corners[2] - corners[0]) / 2
}
