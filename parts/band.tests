fn vertex_at(position: Vector, normal: Vector = vec3(0.0, 1.0, 0.0)) -> Vertex {
  Vertex { position, normal, color: Color.hex(0) }
}

test "the footprint has both ends of each rim, whichever way the rims lie" {
  level = each(vec3(1.0, 0.0, 0.0), vec3(0.0, 0.0, 1.0), vec3(-1.0, 0.0, 2.0))
  back = [0.0, 3.0, 1.0, -2.0].map(x => level * x + vec3(0.0, x * x, 0.0))
  front = back.map(point => point + level.cross(vec3(0.0, 1.0, 0.0)))
  band = Band(back.map(point => vertex_at(point)), front.map(point => vertex_at(point)), false)
  expect [back[1], back[3], front[1], front[3]].all(end => band.footprint.has(end))
}

test "a cut between opposite normals still has a normal" {
  rim = [
    vertex_at(vec3(1.0, 0.0, 1.0), vec3(0.0, -1.0, 0.0)),
    vertex_at(vec3(0.0, 1.0, 1.0)),
    vertex_at(vec3(0.0, 0.0, 1.0)),
  ]

  band = Band([vertex_at(vec3(0.0, 0.0, 0.0))], rim, false)
  expect band.vertex_within([0, 1, 2], vec3(0.5, 0.5, 0.0)).normal.length() == 1.0
}
