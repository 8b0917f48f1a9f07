import vectors { vec3 }

const peg = Hole { from: vec3(0.0, 0.0, 0.0), to: vec3(0.0, 0.0, 8.0), width: 2.0 }

test "a hole has a straight side and round ends" {
  expect peg.gap_to(vec3(3.0, 4.0, 5.0)) == 4.0 and peg.gap_to(vec3(0.0, 0.0, 5.0)) == -1.0
  expect peg.gap_to(vec3(3.0, 0.0, each(-4.0, 12.0))) == 4.0
  expect peg.in_walls(0.5).gap_to(vec3(3.0, 0.0, 20.0)) == 3.0
}

test "a point is pushed out only if it's too near, and has a way to go" {
  expect peg.push_out(vec3(0.5, 0.0, 5.0), 1.0) == vec3(2.0, 0.0, 5.0)
  expect peg.push_out(vec3(0.0, 0.0, 8.5), 1.0) == vec3(0.0, 0.0, 10.0)
  expect peg.push_out(vec3(3.0, 0.0, 5.0), 1.0) == vec3(3.0, 0.0, 5.0)
  expect peg.push_out(vec3(0.0, 0.0, 4.0), 1.0) is none
}

test "a hole whose ends hardly differ is a ball" {
  ball = Hole { ..peg, to: vec3(each(0.0, 5e-324, 1e-160), 0.0, 0.0) }
  expect ball.gap_to(vec3(each(3.0, -3.0, 0.0), 0.0, 0.0) + vec3(0.0, 4.0, 0.0)) >= 3.0
  expect ball.gap_to(vec3(3.0, 4.0, 0.0)) == 4.0
}

// Rounding leaves such a point just off the line, in any direction, even along it.
test "a point on a slanted line isn't pushed to somewhere that's still too near" {
  slanted = Hole { from: vec3(6.1, 7.3, 9.9), to: vec3(2.4, 6.3, 5.1), width: 1.0 }
  pushed = slanted.push_out(slanted.from.mix(slanted.to, F64(each(0..=20)) / 20.0), 0.6)
  expect pushed is none
}
