// The periodic features that a rim leaves in the surface.

import ./numbers { AtLeastOne }
import ./rhythm { Rhythm }

// How much wider the opening gets, as a fraction of its size. Below 0, it narrows.
pub type Bulge = F64 where it.is_finite() and it > -1.0

// The whole rim swells and shrinks again on each beat.
pub data Ribs { rhythm: Rhythm, height: Bulge }

// On each beat, every step does the growing of `pace` steps. The rim flares as the beat goes on,
// and then falls back at once, which leaves a lip.
pub data Spurts { rhythm: Rhythm, pace: AtLeastOne, flare: Bulge = 0.0 }

internal fn Ribs.scale_at(self, step: Size) -> F64 {
  swell = @rhythm.swell(step)
  1.0 + @height * swell * swell * (3.0 - 2.0 * swell)
}

internal fn Spurts.scale_at(self, step: Size) -> F64 {
  phase = @rhythm.phase(step) else return 1.0
  progress = F64(phase + 1) / F64(@rhythm.lasts)
  1.0 + @flare * progress * progress
}

// Returns how many steps' worth of growing the spurts have added, up to and including this step.
// Step 0 only makes the tip, so it can't be hurried.
internal fn Spurts.time_gained(self, step: Size) -> F64 {
  F64(@rhythm.active_before(step + 1) - @rhythm.active_before(1)) * (@pace - 1.0)
}
