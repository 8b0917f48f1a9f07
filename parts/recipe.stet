// All that decides a shell's form, and where that puts the rim at each step.

import vectors { vec2 }
import ./growth { Frame, Growth }
import ./mesh { Color }
import ./numbers { Vector, max_coordinate, reach }
import ./opening { Opening }

pub data Recipe { opening: Opening, growth: Growth, color: Color = Color.hex(0xf2e8d5) }

pub type CannotGrow = too_large | too_fine

CannotGrow is Shown {
  fn text(self) -> Text {
    match self {
      :too_large => "the shell would reach farther than 1e30 from where it started"
      :too_fine => "the opening or its advance is under a ten-millionth of the shell's size"
    }
  }
}

// Any finer, and trimming would mistake one ring for the next.
const finest_detail = 1e-7

// Returns the whole rim at a step, with nothing trimmed. It has a point for each of the opening's.
pub fn Recipe.rim_at(self, step: Size) -> List<Vector> fails CannotGrow {
  frame = @frame_at(step)
  inner_limit = @growth.inner_limit(1.0)
  rim = @opening.points.map(drawn => {
    point = @growth.twisted(drawn, F64(step))
    frame.place(vec2(max(point.x, inner_limit), point.y))
  })

  if not rim.all(point => point.is_finite()) or reach(rim) > max_coordinate { fail :too_large }
  detail = min(@opening.girth(), @growth.advance) * frame.size
  if detail < reach(rim) * finest_detail { fail :too_fine }
  rim
}

internal fn Recipe.frame_at(self, step: Size) -> Frame { @growth.frame_at(F64(step)) }

// The point behind the first rim that closes the shell.
internal fn Recipe.tip(self) -> Vector { @frame_at(0).forward * -@opening.girth() }

// Whether the rim runs clockwise, as seen from in front of the opening.
internal fn Recipe.is_clockwise(self) -> Bool { @opening.is_clockwise() != @growth.is_left_handed }
