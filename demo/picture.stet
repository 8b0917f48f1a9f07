// Draws a mesh from three sides, by casting rays at it.

import shells { Color, Face, Mesh, Vector }
import vectors { vec3 }
import extra/space
import extra/space/bvh
import extra/space/shapes { Ray }
import ./png

const view_size = 480
const background = vec3(28.0, 34.0, 44.0)

// Where each camera stands, as seen from the mesh.
const viewpoints = [vec3(0.0, 0.15, 1.0), vec3(-1.0, 0.3, -0.4), vec3(0.3, 1.0, 0.35)]

type Scene { mesh: read Mesh, tree: bvh.Tree }

// An orthographic one. `right` and `up` are each a pixel long.
type Camera { middle: Vector, right: Vector, up: Vector, back: Vector, light: Vector }

// Returns a PNG file.
pub fn draw(mesh: Mesh) -> List<u8> {
  boxes = mesh.faces.map(face => space.Bounds.from_points(corners_of(mesh, face)))
  scene = Scene { mesh, tree: bvh.new(boxes) }
  cameras = viewpoints.map(viewpoint => camera_for(mesh, viewpoint))
  png.encode(u16(view_size * cameras.size), view_size, (x, y) => {
    var total = Vector.zero()
    for (dx, dy) in [(0.25, 0.25), (0.75, 0.25), (0.25, 0.75), (0.75, 0.75)] {
      total += scene.seen(cameras[x / view_size], F64(x % view_size) + dx, F64(y) + dy)
    }

    [channel(total.x / 4.0), channel(total.y / 4.0), channel(total.z / 4.0)]
  })
}

fn camera_for(mesh: Mesh, viewpoint: Vector) -> Camera {
  back = viewpoint.normalize_or_zero()
  right = vec3(0.0, 1.0, 0.0).cross(back).normalize_or_zero()
  up = back.cross(right)
  view = space.Bounds.from_points(mesh.vertices.map(vertex => {
    vec3(vertex.position.dot(right), vertex.position.dot(up), vertex.position.dot(back))
  }))

  pixel = 1.1 * max(view.size().x, view.size().y) / F64(view_size)
  Camera {
    middle: right * view.center().x + up * view.center().y + back * (view.high.z + pixel),
    right: right * pixel,
    up: up * pixel,
    back,
    light: (back + up * 0.8 - right * 0.6).normalize_or_zero(),
  }
}

// Returns the color that's seen at a point of a camera's view, with channels from 0 to 255.
fn Scene.seen(self, camera: Camera, x: F64, y: F64) -> Vector {
  half = F64(view_size) / 2.0
  eye = camera.middle + camera.right * (x - half) + camera.up * (half - y)
  (face, point) = @first_hit(eye, -camera.back) else return background
  [a, b, c] = corners_of(@mesh, face)
  weights = shapes.barycentric(point, a, b, c) else vec3(1.0, 0.0, 0.0)

  var color = Vector.zero(), normal = Vector.zero()
  for i, corner in face.corners {
    color += levels(@mesh.vertices[corner].color) * weights.component(i)
    normal += @mesh.vertices[corner].normal * weights.component(i)
  }

  // A shell is one sheet, so a look into the opening sees the backs of its faces.
  is_inside = (b - a).cross(c - a).dot(camera.back) < 0.0
  normal = normal.normalize_or_zero() * if is_inside { -1.0 } else { 1.0 }
  is_lit = @first_hit(point + normal * camera.up.length(), camera.light) is none
  sun = if is_lit { max(normal.dot(camera.light), 0.0) } else { 0.0 }
  gloss = max(normal.dot((camera.light + camera.back).normalize_or_zero()), 0.0).powi(60) * sun
  color * (0.25 + 0.3 * normal.dot(camera.back).abs() + 0.5 * sun) + vec3(60.0, 60.0, 60.0) * gloss
}

fn Scene.first_hit(self, from: Vector, direction: Vector) -> (Face, Vector)? {
  ray = try Ray.new(from, direction)
  hit = try @tree.cast_ray(ray, F64.infinity(), i => {
    [a, b, c] = corners_of(@mesh, @mesh.faces[i])
    ray.intersect_triangle(a, b, c)
  })

  (@mesh.faces[hit.item], ray.at(hit.t))
}

fn corners_of(mesh: Mesh, face: Face) -> [Vector; 3] {
  [a, b, c] = face.corners
  [mesh.vertices[a].position, mesh.vertices[b].position, mesh.vertices[c].position]
}

fn levels(color: Color) -> Vector { vec3(F64(color.red), F64(color.green), F64(color.blue)) }

fn channel(level: F64) -> u8 { u8(level.round().to_int_clamped(0, 255)) }
