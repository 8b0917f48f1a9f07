import vectors { vec2 }
import ./rhythm { Rhythm }

// Step 1 is an ordinary one, and step 2 is in a spurt.
const spurts = Spurts { rhythm: Rhythm { period: 2 }, pace: 3.0 }

test "a point at the pillar stays between the openings before and after it" {
  (given, step, pace) = each((none, 1, 1.0), (some(spurts), 1, 1.0), (some(spurts), 2, 3.0))
  growth = Growth { advance: 0.2, widening: each(1.0, 1.01, 1.5), turn: each(0.5, 12.0, 30.0) }
  point = vec2(pillar_at(growth, given, step), 0.0)
  (before, after) = (growth.frame_at(5.0), growth.frame_at(5.0 + pace))
  expect (after.place(point) - before.center).dot(before.forward) > 0.0
  expect (before.place(point) - after.center).dot(after.forward) < 0.0
}
