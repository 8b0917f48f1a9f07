// How the opening widens, turns and advances.

import vectors { vec2, vec3 }
import ./numbers { AtLeastOne, Finite, Positive, Vector }
import ./opening { Point }

pub type Turn = F64 where 0.0 <= it <= max_turn
pub type StepsPerTurn = Int where it >= 4

// The most degrees that one step may turn. Up to here, the pillar keeps the rim moving forward.
pub const max_turn = 90.0

// What one step does to the opening. Lengths are in the drawing's units, and grow as it widens.
pub data Growth {
  advance: Positive,             // How far it moves forward.
  widening: AtLeastOne = 1.0,    // What its size is multiplied by.
  turn: Turn = 0.0,              // Degrees about the vertical, toward the left of the drawing.
  drop: Finite = 0.0,            // How far it moves down.
  twist: Finite = 0.0,           // Degrees counterclockwise in its own plane.
  is_left_handed: Bool = false,  // Makes the mirror image.
}

// Describes growth by whole turns, which suits a seashell. `radius` is the distance from the middle
// of the opening to the point that it turns about, and `drop` is how far it sinks in its first
// turn.
pub fn Growth.coil(
  steps_per_turn: StepsPerTurn,
  widening: AtLeastOne,
  radius: Positive,
  drop: Finite = 0.0,
) -> Growth {
  steps = F64(steps_per_turn)
  rate = widening.ln() / steps
  turn = 360.0 / steps

  // An advance that doesn't fit in a float is far past what a shell may have. The nearest one that
  // fits is too, so growing refuses it with the right reason.
  Growth {
    advance: (radius * turn.to_radians()).clamp(F64.smallest_normal(), F64.max_value()),
    widening: rate.exp(),
    turn,
    drop: drop / distance_covered(rate, steps),
  }
}

// Where the opening is at some moment. It always stands upright.
internal data Frame { center: Vector, outward: Vector, forward: Vector, size: F64 }

// Returns the frame after `time` steps. It's worked out from the start, so errors don't pile up.
internal fn Growth.frame_at(self, time: F64) -> Frame {
  rate = @widening.ln()
  size = (rate * time).exp()
  heading = direction(@turn * time)
  across = level_path(rate, @turn.to_radians(), time) * @advance
  hand = if @is_left_handed { -1.0 } else { 1.0 }
  Frame {
    center: vec3(-across.y, -@drop * distance_covered(rate, time), hand * across.x),
    outward: vec3(heading.x, 0.0, hand * heading.y),
    forward: vec3(-heading.y, 0.0, hand * heading.x),
    size,
  }
}

// Returns the x of a point that a step of this pace leaves in the plane of the rim before. Any
// farther in, and it would move backward.
internal fn Growth.standstill(self, pace: F64) -> F64 {
  gain = level_path(@widening.ln(), @turn.to_radians(), pace).x / @widening.pow(pace)
  -@advance * gain / direction(@turn * pace).y
}

internal fn Growth.twisted(self, point: Point, time: F64) -> Point {
  point.rotate(direction(@twist * time))
}

// Returns where a point of the drawing is in space.
internal fn Frame.place(self, point: Point) -> Vector {
  @center + (@outward * point.x + vec3(0.0, point.y, 0.0)) * @size
}

fn direction(degrees: F64) -> Point {
  angle = degrees.floor_mod(360.0).to_radians()
  vec2(angle.cos(), angle.sin())
}

// How far something goes in `time`, if its speed starts at 1 and grows at `rate`.
fn distance_covered(rate: F64, time: F64) -> F64 {
  if rate == 0.0 { time } else { (rate * time).expm1() / rate }
}

// The same, for something that sets out along x and turns toward y. In complex numbers, that's
// (e^kt - 1) / k for k = rate + i turn, arranged to stay accurate when k is nearly 0.
fn level_path(rate: F64, turn: F64, time: F64) -> Point {
  speed = rate.hypot(turn)
  if speed == 0.0 { return vec2(time, 0.0) }
  half = direction(turn.to_degrees() * time / 2.0)
  chord = vec2(-half.y, half.x) * 2.0 * half.y
  change = half.rotate(half) * (rate * time).expm1() + chord
  change.rotate(vec2(rate, -turn) / speed) / speed
}
