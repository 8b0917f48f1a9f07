import vectors { vec3 }

// It's in the plane where z is 1.
fn lid_of(corners: [(F64, F64)], is_reversed: Bool) -> Lid {
  rim = corners.map(((x, y)) => vec3(x, y, 1.0))
  Lid(if is_reversed { rim.reversed() } else { rim }, vec3(0.0, 0.0, 1.0))
}

test "a lid covers what its rim goes around, and not a notch in the rim" {
  corners = [(0.0, 0.0), (4.0, 0.0), (4.0, 2.0), (2.0, 2.0), (2.0, 4.0), (0.0, 4.0)]
  lid = lid_of(corners, each(false, true))
  z = each(-1.0, 1.0, 3.0)
  expect lid.nearest_within(vec3(1.0, 2.0, z), 9.0) == vec3(1.0, 2.0, 1.0)
  expect lid.nearest_within(vec3(2.5, 3.0, z), 9.0) == vec3(2.0, 3.0, 1.0)
  expect lid.nearest_within(vec3(-1.0, 2.0, z), 9.0) == vec3(0.0, 2.0, 1.0)
  expect lid.nearest_within(vec3(5.0, -1.0, z), 9.0) == vec3(4.0, 0.0, 1.0)
}

test "a lid is only found within the limit" {
  lid = lid_of([(0.0, 0.0), (4.0, 0.0), (0.0, 4.0)], each(false, true))
  point = each(vec3(1.0, 1.0, 2.0), vec3(-1.0, 1.0, 1.0), vec3(2.7, 2.7, 1.0))
  expect lid.nearest_within(point, 0.9) is none and lid.nearest_within(point, 1.1) is not none
}

test "a rim that crosses itself has a lid on each loop, even one that it goes around twice" {
  bow = lid_of([(0.0, 0.0), (4.0, 4.0), (4.0, 0.0), (0.0, 4.0)], each(false, true))
  expect bow.nearest_within(vec3(each(0.5, 3.5), 2.0, 1.0), 0.1) is not none
  expect bow.nearest_within(vec3(2.0, 0.5, 1.0), 0.1) is none
  star = lid_of([(0.0, 5.0), (3.0, -4.0), (-5.0, 2.0), (5.0, 2.0), (-3.0, -4.0)], false)
  expect star.nearest_within(vec3(0.0, 0.0, 1.0), 0.1) is not none
}
