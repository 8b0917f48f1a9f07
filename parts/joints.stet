// Finds whether part of a solid hangs only by joints that a ball a wall wide can't pass through.
//
// It finds a place for the ball by each node of the lattice, where there's room for one, and rolls
// it from each place to the neighboring ones. Lengths are in walls.

import ./body { Ball, Body }
import ./core { reach }
import ./lattice { Node, links, spacing }
import ./numbers { Vector }

// Every point is this near to some node, so a ball that needs a longer push is left to another.
const longest_push = 0.21

type Visit = not_yet | no_room | reached

type Search { body: read Body, visits: List<Visit> }

internal fn has_hanging_part(body: Body) -> Bool {
  lattice = body.field.lattice
  var search = Search { body, visits: List.filled(lattice.node_count(), Visit.not_yet) }, parts = 0
  lattice.each_node(node => {
    search.roll_from(node, search.new_place_by(node) else return)
    parts += 1
  })

  parts > 1
}

// Marks each node whose place the ball can get to.
fn Search.roll_from(edit self, start: Node, center: Vector) {
  var front = Deque<(Node, Vector)>()
  @mark(start, :reached)
  front.push_back((start, center))
  while front.pop_front() is some((node, from)) {
    for link in links[1..] {
      for next in [node.moved(link), node.moved(link, -1)] {
        to = @new_place_by(next) else continue
        if not @can_roll(from, to) { continue }
        @mark(next, :reached)
        front.push_back((next, to))
      }
    }
  }
}

// Returns none if there's no room by the node, or the ball has been there.
fn Search.new_place_by(edit self, node: Node) -> Vector? {
  if not @body.field.holds(node) or @visits[@number_of(node)] is not :not_yet { return none }
  place = @place_near(node.position())
  if place is none { @mark(node, :no_room) }
  place
}

fn Search.mark(edit self, node: Node, visit: Visit) { @visits[@number_of(node)] = visit }

fn Search.number_of(self, node: Node) -> Size {
  @body.field.lattice.number_of(node) else panic("the field holds this node")
}

fn Search.can_roll(self, from: Vector, to: Vector) -> Bool {
  if (to - from).length() <= spacing { return true }
  middle = @place_near(from.mix(to, 0.5)) else return false
  (middle - from).length() <= spacing and (to - middle).length() <= spacing
}

// Pushes a ball away from the skin, and returns its center once it has room. No push is long enough
// to take it through the skin.
fn Search.place_near(self, start: Vector) -> Vector? {
  @body.settle(:rolling, start, (center, touched) => {
    distance = (center - touched).length()
    if distance < Ball.rolling.radius - longest_push { return none }
    touched.mix(center, reach / distance)
  })
}
