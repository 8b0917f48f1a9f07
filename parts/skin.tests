import random
import vectors { vec3 }
import ../tests/model/closed { flaw_of, volume_of }
import ../tests/model/triangles { area_vector, corners_of }
import ./mesh { Color, Face, Mesh, Vertex }

fn skin_of(extent: Vector, height_at: fn(Vector) -> F64) -> Skin {
  Skin(Field(extent, height_at), height_at)
}

fn Skin.mesh(self) -> Mesh {
  Mesh {
    vertices: @points.map(point => {
      Vertex { position: point.position, normal: point.outward, color: Color.hex(0) }
    }),
    faces: @triangles.map(corners => Face { corners, step: 0 }),
  }
}

test "a ball's skin is closed, and its points are on the ball" {
  // The last two pass right through nodes.
  radius = each(0.55, 1.0, 0.375, 0.75)
  skin = skin_of(vec3(1.0, 1.0, 1.0), point => point.length() - radius)
  expect flaw_of(skin.mesh()) is none
  expect skin.points.all(point => (point.position.length() - radius).abs() <= 0.007)
}

test "a box's skin has about its volume, and none around its pocket" {
  skin = skin_of(vec3(2.0, 2.0, 2.0), point => (point.max_abs_component() - 1.5).abs() - 0.5)
  expect flaw_of(skin.mesh()) is none and 63.0 < volume_of(skin.mesh()) <= 64.0
}

test "two balls have one skin just if they meet" {
  (apart, meet) = each((0.4, true), (0.9, false))
  center = vec3(apart, 0.0, 0.0)
  skin = skin_of(vec3(1.5, 0.6, 0.6), point => (point.abs() - center).length() - 0.55)
  expect skin.is_one_piece() == meet
}

// Each corner of one cell is in the shape or not, and all but the first are next to the first.
test "any choice of a cell's corners gets a closed skin that faces out" {
  chosen = each(0..128) * 2 + 1
  skin = skin_of(vec3(0.375, 0.375, 0.375), point => {
    var height = 1.0
    for i, link in links {
      if ((chosen >> i) & 1) == 1 {
        height = min(height, (point - link.position()).length() - 0.1)
      }
    }

    height
  })

  mesh = skin.mesh()
  expect flaw_of(mesh) is none
  for face in mesh.faces {
    facing = area_vector(corners_of(mesh, face))
    expect face.corners.all(corner => mesh.vertices[corner].normal.dot(facing) > 0.0)
  }
}

test "a tangle of overlapping balls has one closed skin" (seed: u32) {
  var rng = random.new(seed), centers: List<Vector> = [Vector.zero()]
  for i in 0..30 {
    move = vec3(rng.float(), rng.float(), rng.float()) - vec3(0.5, 0.5, 0.5)
    centers.push((centers[i] + move * 0.8).map(x => x.clamp(-1.0, 1.0)))
  }

  skin = skin_of(vec3(1.6, 1.6, 1.6), point => {
    var height = 1.0
    for center in centers { height = min(height, (point - center).length() - 0.55) }
    height
  })

  expect flaw_of(skin.mesh()) is none
}
