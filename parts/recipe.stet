// All that decides a shell's form, and where that puts the rim at each step.

import vectors { vec2 }
import ./growth { Frame, Growth, max_turn }
import ./mesh { Color }
import ./numbers { Vector, is_within, max_coordinate, largest_coordinate }
import ./opening { Opening }
import ./pigment { Pigment }
import ./pillar { pillar_at }
import ./sculpture { Ribs, Spines, Spurts, fastest_pace }

pub data Recipe {
  opening: Opening,
  growth: Growth,
  ribs: List<Ribs> = [],
  spines: List<Spines> = [],
  spurts: Spurts? = none,
  color: Color = Color.hex(0xf2e8d5),  // The color where there's no pigment.
  pigments: List<Pigment> = [],
}

pub type CannotGrow = too_large | too_fine | turns_too_fast

CannotGrow is Shown {
  fn text(self) -> Text {
    match self {
      :too_large => "the shell would reach farther than 1e30 from where it started"
      :too_fine => "the opening or its advance is under a ten-millionth of the shell's size"
      :turns_too_fast => "a spurt would turn the opening more than 90 degrees in one step"
    }
  }
}

// Any finer, and trimming would mistake one ring for the next.
const finest_detail = 1e-7

// Returns the whole rim at a step, with nothing trimmed. It has a point for each of the opening's.
pub fn Recipe.rim_at(self, step: Size) -> List<Vector> fails CannotGrow {
  claim never panics
  claim terminates
  claim if succeeds { result.size == @opening.points.size }
  claim if succeeds {
    every point in result { is_within(point, 1e30) }
  }

  if @growth.turn * fastest_pace(@spurts) > max_turn { fail :turns_too_fast }

  time = @time_at(step)
  frame = @growth.frame_at(time)
  scale = @scale_at(step)
  var outline = @opening.points.map(point => point * scale)
  for spines in @spines { spines.push_out(@opening, step, edit outline) }

  pillar = pillar_at(@growth, @spurts, step)
  rim = outline.map(drawn => {
    point = @growth.twisted(drawn, time)
    frame.place(vec2(max(point.x, pillar), point.y))
  })

  if not rim.all(point => point.is_finite()) or largest_coordinate(rim) > max_coordinate {
    fail :too_large
  }

  detail = min(@opening.girth() * scale, @growth.advance) * frame.size
  if detail < largest_coordinate(rim) * finest_detail { fail :too_fine }
  rim
}

// Whether `rim_at` gives a rim for each step up to and including `last`.
pub spec fn Recipe.has_rims_to(self, last: Int) -> Bool {
  every step: Size {
    if step <= last { @rim_at(step) succeeds }
  }
}

internal fn Recipe.frame_at(self, step: Size) -> Frame { @growth.frame_at(@time_at(step)) }

// The point behind the first rim that closes the shell.
internal fn Recipe.tip(self) -> Vector { @frame_at(0).forward * -@opening.girth() }

// Whether the rim runs clockwise, as seen from in front of the opening.
internal fn Recipe.is_clockwise(self) -> Bool { @opening.is_clockwise() != @growth.is_left_handed }

// Returns how many steps' worth of growing has been done by the end of this one.
fn Recipe.time_at(self, step: Size) -> F64 {
  F64(step) + if @spurts is some(spurts) { spurts.time_gained(step) } else { 0.0 }
}

// Returns how far ribs and flares enlarge the opening at this step.
fn Recipe.scale_at(self, step: Size) -> F64 {
  var scale = if @spurts is some(spurts) { spurts.scale_at(step) } else { 1.0 }
  for ribs in @ribs { scale *= ribs.scale_at(step) }
  scale
}
