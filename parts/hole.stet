// A round hole in a solid, and how far a point is from it.

import extra/space/shapes { closest_point_on_segment }
import ./numbers { Vector }

// It's all that's within half its width of the straight line between its ends, so both are round.
// A caller gives it in the solid's own millimeters and axes.
pub data Hole { from: Vector, to: Vector, width: F64 }

// Whether the ends differ, and each of their coordinates is from `-limit` to `limit`.
internal fn Hole.has_ends_within(self, limit: F64) -> Bool {
  @from != @to and [@from.x, @from.y, @from.z, @to.x, @to.y, @to.z].all(x => -limit <= x <= limit)
}

internal fn Hole.in_walls(self, wall: F64) -> Hole {
  Hole { from: @from / wall, to: @to / wall, width: @width / wall }
}

// It's negative in the hole.
internal fn Hole.gap_to(self, point: Vector) -> F64 { @offset_of(point).length() - @width / 2.0 }

// Returns the direction that leads straight away from the hole's line, or none if the point is so
// near that line that rounding would choose the direction.
internal fn Hole.away_at(self, point: Vector) -> Vector? {
  offset = @offset_of(point)
  if offset.length() < 1e-6 * @width { none } else { offset.normalize() }
}

// Moves a point straight away from the hole, if it's nearer than `gap`.
internal fn Hole.push_out(self, point: Vector, gap: F64) -> Vector? {
  point + (try @away_at(point)) * max(0.0, gap - @gap_to(point))
}

fn Hole.offset_of(self, point: Vector) -> Vector {
  point - closest_point_on_segment(point, @from, @to)
}
