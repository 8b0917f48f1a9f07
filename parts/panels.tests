import math { tau }
import ../tests/draws { Notch }
import ./triangle { Piece, whole_piece }

const tolerance = 1e-9

// The side of a tall rib, around z. With no advance, it's flat.
data Rib { advance: Notch, twist: Notch, is_square: Bool }

fn Rib.point_at(self, i: Int, is_front: Bool) -> Vector {
  angle = tau * (F64(i) / 1000.0 + if is_front { F64(@twist) / 100.0 } else { 0.0 })
  round = vec3(angle.cos(), angle.sin(), 0.0)
  point = if @is_square { round / round.max_abs_component() } else { round }
  if is_front { point * 2 + vec3(0.0, 0.0, 0.01 * F64(@advance).powi(3)) } else { point }
}

fn Rib.panels(self) -> Panels {
  var triangles = List<Triangle>()
  for i in 0..1000 {
    (a, b) = (@point_at(i, false), @point_at(i + 1, true))
    triangles.push(Triangle { a, b: @point_at(i + 1, false), c: b })
    triangles.push(Triangle { a, b, c: @point_at(i, true) })
  }

  Panels(triangles)
}

fn pieces_of(probe: Triangle, panels: Panels, found: [Int]) -> List<Piece> {
  var pieces: List<Piece> = [whole_piece()]
  plane = probe.plane(tolerance) else return pieces
  for panel in found {
    probe.cut(plane, panels.triangles[panel], tolerance, edit pieces)
  }

  pieces
}

// Returns the panels that a strip finds, and those that a plain tree does.
fn both_ways(panels: Panels, probe: Triangle) -> (List<Int>, List<Int>) {
  var by_strip = List<Int>(), by_tree = List<Int>()
  box = probe.box().expand(tolerance)
  panels.find(probe, box, tolerance, edit by_strip)
  bvh.new(panels.triangles.map(panel => panel.box())).query_box(box, edit by_tree)
  (by_strip, by_tree)
}

type Spot = (Notch, Notch, Notch)

fn point_at(spot: Spot) -> Vector {
  vec3(0.5 * F64(spot.0), 0.5 * F64(spot.1), 0.01 * F64(spot.2 - 1).powi(3))
}

test "a strip finds the panels that cut a triangle or lie flat under it, in a tree's order" (
  rib: Rib,
  corners: [Spot; 3],
  thinness: Notch,
) {
  (a, b, c) = (point_at(corners[0]), point_at(corners[1]), point_at(corners[2]))
  probe = Triangle { a, b, c: b.mix(c, 0.1.powi(thinness)) }
  panels = rib.panels()
  expect panels.index is :strip(_, _)

  (by_strip, by_tree) = both_ways(panels, probe)
  expect pieces_of(probe, panels, by_strip) == pieces_of(probe, panels, by_tree)
  plane = probe.plane(tolerance) else return
  expect by_strip.filter(panel => panels.triangles[panel].is_flat_in(plane, tolerance))
    == by_tree.filter(panel => panels.triangles[panel].is_flat_in(plane, tolerance))
}

test "a strip finds each panel that's straight above a point" (rib: Rib, spot: Spot) {
  (panels, start) = (rib.panels(), point_at(spot))
  top = vec3(start.x, 4.0, start.z)
  (_, by_tree) = both_ways(panels, Triangle { a: start, b: top, c: top })
  var by_strip = List<Int>()
  panels.find_above(start, tolerance, edit by_strip)
  expect by_strip.filter(panel => panels.triangles[panel].crossing_above(start) != 0)
    == by_tree.filter(panel => panels.triangles[panel].crossing_above(start) != 0)
}

test "a strip passes over most of the slivers whose boxes meet a sliver's" {
  probe = Triangle { a: vec3(2.0, 0.0, 0.0), b: vec3(0.0, 2.0, 0.2), c: vec3(0.0, 2.001, 0.2) }
  panels = Rib { advance: 2, twist: 0, is_square: false }.panels()
  (by_strip, by_tree) = both_ways(panels, probe)
  expect by_tree.size > 400 and 0 < by_strip.size < 50
}
