import vectors { vec2 }
import ../shells { Point }

pub fn rectangle(width: F64, height: F64) -> List<Point> {
  [vec2(0.0, 0.0), vec2(width, 0.0), vec2(width, height), vec2(0.0, height)]
}
