// Finds whether part of a solid hangs only by joints that a ball a wall wide can't pass through.
//
// It finds a place for the ball by each node of the lattice, where there's room for one, and rolls
// it from each place to the neighboring ones. Lengths are in walls.

import ./cloud { Cloud }
import ./core { reach }
import ./field { Field }
import ./lattice { Node, links, spacing }
import ./numbers { Vector }
import ./skin { Skin }

// The ball has room if none of the skin's points is nearer than this to its center, as in the
// middle of a plain wall. It's over a half because faces cut the corners between those points, and
// the ball goes straight between places that are up to `spacing` apart.
const room = 0.532

// Every point is this near to some node, so a ball that needs a longer push is left to another.
const longest_push = 0.21

// A ball gets this many pushes from the skin to find room.
const pushes = 32

type Visit = not_yet | no_room | reached

type Search { field: read Field, skin: Cloud, visits: List<Visit> }

// The skin is the field's.
internal fn has_hanging_part(field: Field, skin: Skin) -> Bool {
  var parts = 0
  var search = Search {
    field,
    skin: Cloud(skin.points.map(point => point.position)),
    visits: List.filled(field.lattice.node_count(), Visit.not_yet),
  }

  field.lattice.each_node(node => {
    search.roll_from(node, search.new_place_by(node) else return)
    parts += 1
  })

  parts > 1
}

// Marks each node whose place the ball can get to.
fn Search.roll_from(edit self, start: Node, center: Vector) {
  var front = Deque<(Node, Vector)>()
  @mark(start, :reached)
  front.push_back((start, center))
  while front.pop_front() is some((node, from)) {
    for link in links[1..] {
      for next in [node.moved(link), node.moved(link, -1)] {
        to = @new_place_by(next) else continue
        if not @can_roll(from, to) { continue }
        @mark(next, :reached)
        front.push_back((next, to))
      }
    }
  }
}

// Returns none if there's no room by the node, or the ball has been there.
fn Search.new_place_by(edit self, node: Node) -> Vector? {
  if not @field.holds(node) or @visits[@number_of(node)] is not :not_yet { return none }
  place = @settle(node.position())
  if place is none { @mark(node, :no_room) }
  place
}

fn Search.mark(edit self, node: Node, visit: Visit) { @visits[@number_of(node)] = visit }

fn Search.number_of(self, node: Node) -> Size {
  @field.lattice.number_of(node) else panic("the field holds this node")
}

fn Search.can_roll(self, from: Vector, to: Vector) -> Bool {
  if (to - from).length() <= spacing { return true }
  middle = @settle(from.mix(to, 0.5)) else return false
  (middle - from).length() <= spacing and (to - middle).length() <= spacing
}

// Pushes a ball away from the skin, and returns its center once it has room. No push is long enough
// to take it through the skin.
fn Search.settle(self, start: Vector) -> Vector? {
  var center = start
  for _ in 0..pushes {
    touched = @skin.nearest_within(center, room) else return center
    distance = (center - touched).length()
    if distance < room - longest_push { return none }
    center = touched.mix(center, reach / distance)
  }

  none
}
