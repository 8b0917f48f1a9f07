import ./mesh { Face, Vertex }

// A rectangle that's 8 long, and goes from black at its low end to red at its high one.
fn strip(width: F64) -> Surface {
  vertices = [(0.0, 0.0), (8.0, 0.0), (8.0, width), (0.0, width)].map(((x, y)) => Vertex {
    position: vec3(10.0 + x, y, -3.0),
    normal: vec3(0.0, 0.0, 1.0),
    color: Color.hex(if x == 0.0 { 0 } else { 0xc80000 }),
  })

  faces: List<Face> = [Face { corners: [0, 1, 2], step: 4 }, Face { corners: [0, 2, 3], step: 9 }]
  Surface(Mesh { vertices, faces }, 4.0)
}

test "a surface is centered, and its longest side has the length that's asked for" {
  surface = strip(4.0)
  expect surface.extent() == vec3(2.0, 1.0, 0.0)
  expect surface.nearest(vec3(9.0, 9.0, 9.0)).position == vec3(2.0, 1.0, 0.0)
  expect surface.nearest(vec3(-9.0, -9.0, 9.0)).position == vec3(-2.0, -1.0, 0.0)
}

test "a search with a limit finds only what's within it" {
  expect strip(4.0).nearest_within(vec3(0.0, 0.0, 1.0), 0.9) is none
  expect strip(4.0).nearest_within(vec3(0.0, 0.0, 1.0), 1.1)?.position == Vector.zero()
}

test "a spot has its face's step" {
  surface = strip(4.0)
  expect surface.step_at(surface.nearest(vec3(1.0, -0.5, 1.0))) == 4
  expect surface.step_at(surface.nearest(vec3(-1.0, 0.5, -1.0))) == 9
}

test "a spot's color is a blend, even on a sliver" {
  surface = strip(each(4.0, 1e-12, 0.0))
  (x, red) = each((-3.0, 0), (-1.0, 50), (1.0, 150), (2.0, 200))
  expect surface.color_at(surface.nearest(vec3(x, each(-0.5, 0.5), 1.0))) == Color.hex(red << 16)
}
