// A slow, plain judge of whether part of a solid hangs by thin joints. It moves a ball all through
// the solid on a fine grid, and sees where it can't get to. Lengths are in walls.

import shells { Mesh, Vector }
import vectors { vec3 }
import extra/space
import ./sheets { Sheet, sheet_of }
import ./triangles { corners_of }

// A joint may be a tenth of a wall too narrow, so a ball of this radius has to pass.
const radius = 0.45

type Cell = (Int, Int, Int)

const moves: [Cell; 6] = [(1, 0, 0), (-1, 0, 0), (0, 1, 0), (0, -1, 0), (0, 0, 1), (0, 0, -1)]

// It never blames a joint that the ball can pass. For that it shrinks the ball by as much as the
// grid can be off, so it's only sure to see one that's under 0.9 walls less 1.8 `pitch` wide.
pub fn has_hanging_part(solid: Mesh, wall: F64, pitch: F64 = 0.1) -> Bool {
  faces = solid.faces.map(face => corners_of(solid, face))
  skin = sheet_of(faces.map(t => [t[0] / wall, t[1] / wall, t[2] / wall]))

  // Each part has room for the ball behind some of its vertices.
  centers = solid.vertices.map(vertex => vertex.position / wall - vertex.normal * 0.55)
  start = centers.first_where(center => has_room(center, skin)) else panic("a wall has room")

  shrunk = radius - pitch * 3.0.sqrt() / 2.0
  var grid = Grid(space.Bounds.from_points(solid.vertices.map(v => v.position / wall)), pitch)

  // Each cell comes with a depth that it has at least, which saves measuring most of them.
  var front = Deque<(Cell, F64)>()
  front.push_back((grid.cell_at(start), shrunk))
  while front.pop_front() is some((cell, known)) {
    if grid.visits[grid.index_of(cell)] is not :not_yet { continue }
    depth = if known >= shrunk { known } else { skin.distance_up_to(grid.middle_of(cell), 0.8) }
    grid.visits[grid.index_of(cell)] = if depth >= shrunk { :reached } else { :blocked }
    if depth < shrunk { continue }
    for (x, y, z) in moves {
      front.push_back(((cell.0 + x, cell.1 + y, cell.2 + z), depth - pitch))
    }
  }

  centers.any(center => {
    grid.visits.get(grid.index_of(grid.cell_at(center))) != some(:reached)
      and has_room(center, skin)
  })
}

fn has_room(center: Vector, skin: Sheet) -> Bool {
  skin.distance_to(center) >= radius and skin.encloses(center)
}

type Visit = not_yet | reached | blocked
type Grid { corner: Vector, pitch: F64, columns: Int, rows: Int, visits: List<Visit> }

fn Grid.new(box: space.Bounds<F64>, pitch: F64) -> Grid {
  (columns, rows, layers) = whole(box.size() / pitch)
  visits = List.filled(columns * rows * layers, Visit.not_yet)
  Grid { corner: box.low, pitch, columns, rows, visits }
}

fn Grid.cell_at(self, point: Vector) -> Cell { whole((point - @corner) / @pitch) }

fn Grid.middle_of(self, cell: Cell) -> Vector {
  @corner + vec3(F64(cell.0), F64(cell.1), F64(cell.2)) * @pitch
}

fn Grid.index_of(self, cell: Cell) -> Int { (cell.2 * @rows + cell.1) * @columns + cell.0 }

fn whole(point: Vector) -> Cell { (rounded(point.x), rounded(point.y), rounded(point.z)) }

fn rounded(x: F64) -> Int { x.round().to_int() else panic("a solid has a finite size") }
