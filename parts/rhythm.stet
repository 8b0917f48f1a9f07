// When something that repeats is active.

import ./numbers { Count }

// Is active for `lasts` steps out of each `period`, beginning at step `start`.
pub data Rhythm { period: Count, lasts: Count = 1, start: Size = 0 } where lasts <= period

// Returns how many steps into a beat this step is, or none between beats.
internal fn Rhythm.phase(self, step: Size) -> Size? {
  if step < @start { return none }
  phase = (step - @start) % @period
  if phase < @lasts { phase } else { none }
}

// Rises evenly to 1 in the middle of each beat and falls again. It's 0 between beats.
internal fn Rhythm.swell(self, step: Size) -> F64 {
  phase = @phase(step) else return 0.0
  F64(min(phase + 1, @lasts - phase)) / F64(@lasts.ceil_div(2))
}

// Counts the active steps up to and including this one.
internal fn Rhythm.active_through(self, step: Size) -> Int {
  elapsed = max(step + 1 - @start, 0)
  elapsed / @period * @lasts + min(elapsed % @period, @lasts)
}
