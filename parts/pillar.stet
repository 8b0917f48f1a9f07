// Where the inside of a tight turn is pressed flat, so that no rim moves backward.
//
// There are two places for the pillar. Each is short of where a point would move backward, so it's
// safe to press at whichever is farther in. Both are an x in the drawing, which is negative.

import ./growth { Growth }
import ./sculpture { Spurts, fastest_pace, pace_at }

// A point stays as drawn if it reaches under this share of the way to where it would move backward.
// It's a promise to users, and one of the rules in NOTES.md.
const share_kept = 0.9

// The even pillar is this share of the way to the point that the opening turns about. The specimens
// that have a pillar are pressed there, so their shapes rest on it.
const share_of_radius = 0.95

// Returns the x at which the opening is pressed flat in this step.
internal fn pillar_at(growth: Growth, spurts: Spurts?, step: Size) -> F64 {
  if growth.turn == 0.0 { return -F64.infinity() }
  min(even_pillar(growth, spurts), nearest_pillar_at(growth, spurts, step))
}

// It's the same in every step, so a shell that widens slowly has an even pillar through its spurts.
// To be safe in all of them, it allows for the widening of the longest step. So by itself, it would
// press a shell that widens quickly far too soon.
fn even_pillar(growth: Growth, spurts: Spurts?) -> F64 {
  widening = growth.widening.pow(fastest_pace(spurts))
  -share_of_radius * growth.advance / growth.turn.to_radians() / widening
}

// This is the one that keeps the opening's drawn shape. It goes by this step alone, and the pillar
// is never nearer.
fn nearest_pillar_at(growth: Growth, spurts: Spurts?, step: Size) -> F64 {
  share_kept * growth.standstill(pace_at(spurts, step))
}
