fn is_near(a: Vector, b: Vector) -> Bool { (a - b).length() < 1e-9 }

test "an opening that doesn't turn goes straight along z" {
  frame = Growth { advance: 2.0, drop: 0.5 }.frame_at(10.0)
  expect is_near(frame.center, vec3(0.0, -5.0, 20.0)) and frame.size == 1.0
  expect is_near(frame.place(vec2(1.0, 2.0)), vec3(1.0, -3.0, 20.0))
}

test "a coil that doesn't widen goes around a circle, clockwise from above" {
  growth = Growth.coil(40, widening: 1.0, radius: 3.0)
  expect is_near(growth.frame_at(10.0).center, vec3(-3.0, 0.0, 3.0))
  expect is_near(growth.frame_at(20.0).center, vec3(-6.0, 0.0, 0.0))
  expect is_near(growth.frame_at(40.0).center, vec3(0.0, 0.0, 0.0))
}

test "a coil widens and drops by what it was given for a turn" {
  frame = Growth.coil(36, widening: 2.5, radius: 1.0, drop: 4.0).frame_at(36.0)
  expect frame.size.is_near(2.5, 1e-9) and frame.center.y.is_near(-4.0, 1e-9)
  expect is_near(frame.outward, vec3(1.0, 0.0, 0.0))
}

test "the path is what many tiny moves add up to" {
  growth = Growth {
    advance: 0.3,
    widening: each(1.0, 1.02),
    turn: each(0.0, 1e-13, 7.0),
    drop: 0.1,
  }

  var center = Vector.zero()
  for tick in 0..6000 {
    time = (F64(tick) + 0.5) / 100.0
    angle = (growth.turn * time).to_radians()
    center += vec3(-0.3 * angle.sin(), -0.1, 0.3 * angle.cos()) * growth.widening.pow(time) / 100
  }

  expect (growth.frame_at(60.0).center - center).length() < 1e-5
}

test "a left-handed coil is the mirror image" {
  right = Growth.coil(30, widening: 2.0, radius: 1.0, drop: 1.0)
  a = right.frame_at(47.0).place(vec2(0.5, 0.25))
  b = Growth { ..right, is_left_handed: true }.frame_at(47.0).place(vec2(0.5, 0.25))
  expect b == vec3(a.x, a.y, -a.z)
}

test "a twist turns the opening counterclockwise" {
  point = Growth { advance: 1.0, twist: 30.0 }.twisted(vec2(1.0, 0.0), 3.0)
  expect (point - vec2(0.0, 1.0)).length() < 1e-12
}

test "a coil's opening turns about a point at its radius, however fast it widens" {
  growth = Growth.coil(36, widening: each(1.0, 5.0), radius: 2.0)
  pivot = vec2(-2.0, 0.0)
  expect (growth.frame_at(1e-6).place(pivot) - growth.frame_at(0.0).place(pivot)).z.abs() < 1e-12
}
