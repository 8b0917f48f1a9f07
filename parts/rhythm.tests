test "a beat swells to 1 and falls again" {
  odd = Rhythm { period: 5, lasts: 3, start: 1 }
  expect List.filled_by(8, step => odd.swell(step)) == [0.0, 0.5, 1.0, 0.5, 0.0, 0.0, 0.5, 1.0]

  even = Rhythm { period: 4, lasts: 4 }
  expect List.filled_by(5, step => even.swell(step)) == [0.5, 1.0, 1.0, 0.5, 0.5]
}

test "active steps are counted as they would be one by one" {
  rhythm = Rhythm { period: each(3, 7), lasts: each(1, 3), start: each(0, 9) }
  var active = 0
  for step in 0..30 {
    if rhythm.phase(step) is not none { active += 1 }
    expect rhythm.active_through(step) == active
  }
}
