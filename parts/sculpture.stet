// The periodic features that a rim leaves in the surface.

import ./numbers { AtLeastOne, Fraction, Positive }
import ./opening { Opening, Point }
import ./rhythm { Rhythm }

// How much wider the opening gets, as a fraction of its size. Below 0, it narrows.
pub type Bulge = F64 where it.is_finite() and it > -1.0

// The whole rim swells and shrinks again on each beat.
pub data Ribs { rhythm: Rhythm, height: Bulge }

// On each beat, every step does the growing of `pace` steps. The rim flares as the beat goes on,
// and then falls back at once, which leaves a lip.
pub data Spurts { rhythm: Rhythm, pace: AtLeastOne, flare: Bulge = 0.0 }

// A row of spines. On each beat, part of the rim reaches straight out and comes back.
pub data Spines {
  rhythm: Rhythm,
  place: Fraction,   // How far around the rim the tip is, from the first point that was drawn.
  width: Fraction,   // How much of the rim the base takes up.
  length: Positive,  // It's in the drawing's units, and grows as the opening widens.
}

internal fn Ribs.scale_at(self, step: Size) -> F64 {
  swell = @rhythm.swell(step)
  1.0 + @height * swell * swell * (3.0 - 2.0 * swell)
}

internal fn Spurts.scale_at(self, step: Size) -> F64 {
  phase = @rhythm.phase(step) else return 1.0
  progress = F64(phase + 1) / F64(@rhythm.lasts)
  1.0 + @flare * progress * progress
}

// Returns how many steps' worth of growing the spurts have added, up to and including this step.
// Step 0 only makes the tip, so it can't be hurried.
internal fn Spurts.time_gained(self, step: Size) -> F64 {
  F64(@rhythm.active_through(step) - @rhythm.active_through(0)) * (@pace - 1.0)
}

// Returns how many steps' worth of growing this one step does.
internal fn pace_at(spurts: Spurts?, step: Size) -> F64 {
  given = spurts else return 1.0
  if step > 0 and given.rhythm.phase(step) is not none { given.pace } else { 1.0 }
}

// No step of the shell does more growing than this.
internal fn fastest_pace(spurts: Spurts?) -> F64 { spurts?.pace else 1.0 }

// Moves the points of `outline`, which are the opening's, to where this step has them.
internal fn Spines.push_out(self, opening: Opening, step: Size, edit outline: [Point]) {
  swell = @rhythm.swell(step)
  if swell == 0.0 { return }

  // The tip goes on a point of the rim, so that a narrow spine can't fall between two and vanish.
  tip = opening.point_nearest(@place)
  tip_shift = opening.outward_at(tip) * @length * swell * swell
  for i, edit point in outline {
    slack = @width / 2.0 - opening.distance(i, opening.places[tip])
    share = if i == tip { 1.0 } else if slack > 0.0 { slack / (@width / 2.0) } else { 0.0 }
    point += tip_shift * share * share
  }
}
