fn drawing(pairs: [(F64, F64)]) -> List<Point> { pairs.map(((x, y)) => vec2(x, y)) }

fn square() -> List<Point> {
  drawing([(10.0, 10.0), (12.0, 10.0), (12.0, 12.0), (10.0, 12.0)])
}

test "a polygon is centered, keeps its corners and has its sides divided" {
  expect Opening.polygon(square(), 8).points == drawing([
    (-1.0, -1.0),
    (0.0, -1.0),
    (1.0, -1.0),
    (1.0, 0.0),
    (1.0, 1.0),
    (0.0, 1.0),
    (-1.0, 1.0),
    (-1.0, 0.0),
  ])
}

test "repeated points and a closing point are ignored" {
  corners = square()
  drawn = [corners[0], corners[1], corners[1], corners[2], corners[3], corners[0]]
  expect Opening.polygon(drawn).points == Opening.polygon(corners).points
}

test "a closing point that misses the first only by rounding is ignored too" {
  start = F64(each(0..20)) / 10.0
  angles = List.filled_by(41, i => start + tau * F64(i) / 40.0)
  circle = angles.map(angle => vec2(angle.cos(), angle.sin()))
  expect Opening.polygon(circle) succeeds
  expect Opening.polygon(circle).points == Opening.polygon(circle[..40]).points
}

test "a side that's short, but far longer than rounding, is kept" {
  expect Opening.polygon(square() + [vec2(10.0, 10.0 + 1e-8)], 3).points.size == 5
}

test "an opening may be drawn in either direction" {
  expect not Opening.polygon(square()).is_clockwise()
  expect Opening.polygon(square().reversed()).is_clockwise()
}

test "many points along one slanted side aren't a crossing" {
  side = List.filled_by(50, i => vec2(0.1 * F64(i), 0.3 * F64(i)))
  expect Opening.polygon(side + [vec2(9.0, 0.0)]) succeeds
}

test "an outline with no clear inside is refused" {
  expect Opening.polygon([]) fails :no_area
  expect Opening.rounded(square()[..2]) fails :no_area
  expect Opening.polygon(drawing([(0.0, 0.0), (1.0, 1.0), (2.0, 2.0)])) fails :no_area
  expect Opening.ellipse(1e-40, 1e-40) fails :no_area

  bow_tie = drawing([(0.0, 0.0), (2.0, 2.0), (2.0, 0.0), (0.0, 3.0)])
  pinched = drawing([(0.0, 0.0), (4.0, 0.0), (4.0, 2.0), (2.0, 0.0), (0.0, 2.0)])
  expect Opening.polygon(each(bow_tie, pinched)) fails :crosses_itself
}

test "three points on a line have no area, even if rounding takes them off it" {
  line = drawing(
    each(
      [(0.1, 0.2), (0.4, 0.5), (0.7, 0.8)],
      [(0.0, 0.0), (0.1, 0.3), (0.7, 2.1)],
      [(1000.1, 1000.2), (1000.4, 1000.5), (1000.7, 1000.8)],
    )
  )

  expect Opening.polygon(line) fails :no_area
  expect Opening.rounded(line) fails :no_area
}

test "a thin triangle and a tiny one are accepted" {
  triangle = drawing(
    each(
      [(0.0, 0.0), (1.0, 0.0), (0.5, 0.000_001)],
      [(0.0, 0.0), (0.000_000_001, 0.0), (0.0, 0.000_000_001)],
    )
  )

  expect Opening.polygon(triangle) succeeds
  expect Opening.rounded(triangle) succeeds
}

test "a coordinate that's out of range is refused" {
  bad = each(F64.nan(), F64.infinity(), -1e31)
  expect Opening.polygon(square() + [vec2(0.0, bad)]) fails :out_of_range
  expect Opening.rounded(square() + [vec2(bad, 0.0)]) fails :out_of_range
}

test "a rounded square has even spacing and no corners, and starts by its first corner" {
  points = Opening.rounded(square(), 40).points
  expect points.size == 40
  expect points[0].x < 0.0 and points[0].x.is_near(points[0].y, 1e-9)
  for i, point in points {
    expect 0.9 < point.length() < 0.95
    expect side_length(points, i).is_near(side_length(points, 0), 1e-3)
  }
}

test "a rounded drawing lies on the curve that its corners control" {
  // A cubic B-spline passes a corner at four sixths of it and a sixth of each of its neighbors.
  expect (Opening.rounded(square(), 40).points[0] - vec2(-2.0, -2.0) / 3).length() < 2e-4
}

test "a rim of three points is centered like any other" {
  points = Opening.ellipse(4.0, 2.0, 3).points
  expect points[0].x.is_near(1.5, 1e-12) and points[1].x.is_near(-1.5, 1e-12)
}

test "straight out of a corner so sharp that its sides cancel is the way that it points" {
  needle = drawing([(0.0, 0.0), (4.0, 0.0), (0.0, 1e-17), (0.0, 2.0), (-2.0, 2.0), (-2.0, 0.0)])
  expect Opening.polygon(needle, 3).outward_at(1) == vec2(1.0, 0.0)
  expect Opening.polygon(needle.reversed(), 3).outward_at(4) == vec2(1.0, 0.0)
}

test "an ellipse has its width and height" {
  points = Opening.ellipse(4.0, 2.0, 4).points
  for i, expected in drawing([(2.0, 0.0), (0.0, 1.0), (-2.0, 0.0), (0.0, -1.0)]) {
    expect (points[i] - expected).length() < 1e-12
  }

  expect Opening.ellipse(6.0, 6.0).girth().is_near(3.0, 0.01)
}

test "any drawing is refused or gives a finite outline with an area" (
  drawn: List<Point>,
  is_rounded: Bool,
) {
  opening = (if is_rounded {
    Opening.rounded(drawn, 12)
  } else {
    Opening.polygon(drawn, 12)
  }) catch _ {
    return
  }

  expect opening.points.all(point => point.is_finite()) and opening.girth() >= 0.0
}

type Coordinate = Int where 0 <= it <= 4
type Peg = (Coordinate, Coordinate)

fn turn_of(a: Peg, b: Peg, c: Peg) -> Int { (b.0 - a.0) * (c.1 - a.1) - (b.1 - a.1) * (c.0 - a.0) }

fn is_between(peg: Peg, a: Peg, b: Peg) -> Bool {
  turn_of(a, b, peg) == 0 and min(a, b) <= peg <= max(a, b)
}

// Says in whole numbers whether a corner is on a side that it doesn't end, or two sides cross.
fn is_tangled(pegs: [Peg]) -> Bool {
  for i, a in pegs {
    b = pegs[(i + 1) % pegs.size]
    for j, c in pegs {
      d = pegs[(j + 1) % pegs.size]
      if j != i and j != (i + 1) % pegs.size and is_between(c, a, b) { return true }
      if turn_of(a, b, c) * turn_of(a, b, d) < 0 and turn_of(c, d, a) * turn_of(c, d, b) < 0 {
        return true
      }
    }
  }

  false
}

test "a drawing on a grid is refused just when it touches itself, and is otherwise centered" (
  first: [Peg; 3],
  more: [Peg?; 4],
) {
  var pegs = first + more.filter_map(peg => peg)
  pegs.dedup()
  if pegs.size < 3 or pegs.first() == pegs.last() { return }
  drawn = pegs.map(((x, y)) => vec2(F64(x), F64(y)))
  if is_tangled(pegs) {
    expect Opening.polygon(drawn, 3) fails _
    return
  }

  (xs, ys) = (pegs.map(peg => peg.0).sorted(), pegs.map(peg => peg.1).sorted())
  middle = vec2(F64(xs[0] + xs[xs.size - 1]), F64(ys[0] + ys[ys.size - 1])) / 2
  points = Opening.polygon(drawn, 3).points
  expect drawn.all(corner => points.has(corner - middle))
}

type Slip = Int where -3 <= it <= 3

fn outcome_of(drawn: [Point], is_rounded: Bool) -> List<Point>? {
  opening = (if is_rounded {
    Opening.rounded(drawn, 12)
  } else {
    Opening.polygon(drawn, 12)
  }) catch _ {
    return none
  }

  opening.points
}

test "repeating any corner, to within rounding, changes nothing at any size" (
  pegs: [Peg; 4],
  slip: (Slip, Slip),
  size: Slip,
  is_rounded: Bool,
) {
  if Set.of(pegs).size == 1 { return }  // There's no size for a slip to be small beside.
  scale = 1e6.powi(size)
  drawn = pegs.map(((x, y)) => vec2(F64(x), F64(y)) * scale)
  for at in 1..=drawn.size + 1 {
    again = drawn[(at - 1) % drawn.size] + vec2(F64(slip.0), F64(slip.1)) * 1e-15 * scale
    var repeated = copy drawn
    repeated.insert(min(at, drawn.size), again)
    expect outcome_of(repeated, is_rounded) == outcome_of(drawn, is_rounded)
  }
}

test "a crossing is found wherever it is in a long drawing" {
  var points = Opening.ellipse(2.0, 2.0, 30).points
  i = each(0..30)
  points.swap(i, (i + 1) % 30)
  expect Opening.polygon(points) fails :crosses_itself
}

test "a corner that touches an upright or a level side is refused" {
  pinched = [(0.0, 0.0), (4.0, 0.0), (4.0, 2.0), (2.0, 0.0), (0.0, 2.0)]
  expect Opening.polygon(
    drawing(each(pinched, pinched.map(((x, y)) => (y, x))))
  ) fails :crosses_itself
}

test "a drawing that would cross itself once it's rounded is refused" {
  // A thin hook, whose outer side is pulled in farther than its inner one.
  hook = drawing([
    (0.0, 0.0),
    (9.0, 0.0),
    (9.0, 9.0),
    (8.9, 9.0),
    (8.9, 0.2),
    (8.9, 0.1),
    (8.8, 0.1),
    (0.0, 0.1),
  ])
  expect Opening.polygon(hook) succeeds
  expect Opening.rounded(hook) fails :crosses_itself
}

// Each is 1 long, and its points are within `stray` of the x axis. No other line does better.
type Sliver = triangle | slanted | lens

fn Sliver.corners(self, stray: F64) -> List<Point> {
  pairs: List<(F64, F64)> = match self {
    :triangle => [(0.0, -1.0), (1.0, -1.0), (0.3, 1.0)]
    :slanted => [(0.0, -1.0), (0.9, -1.0), (1.0, 1.0), (0.1, 1.0)]
    :lens => [(0.0, 0.0), (0.2, -1.0), (0.7, -1.0), (1.0, 0.5), (0.8, 1.0), (0.4, 1.0)]
  }

  pairs.map(((x, y)) => vec2(x, y * stray))
}

type Degrees = Int where 0 <= it < 360

test "a drawing has no area just if it's within a ten-billionth of its size of a line" (
  sliver: Sliver,
  heading: Degrees,
  size: Slip,
  offset: (Slip, Slip),
  first: Coordinate,
) {
  angle = F64(heading).to_radians()
  (direction, start) = (vec2(angle.cos(), angle.sin()), vec2(F64(offset.0), F64(offset.1)) * 33.3)
  for stray in [1e-12, 0.5e-10, 0.99e-10, 1.01e-10, 1e-8] {
    corners = sliver.corners(stray)
    drawn = List.filled_by(corners.size, i => {
      (start + corners[(first + i) % corners.size].rotate(direction)) * 1e6.powi(size)
    })

    if stray < 1e-10 {
      expect Opening.polygon(drawn) fails :no_area
      expect Opening.rounded(drawn) fails :no_area
    } else {
      expect Opening.polygon(drawn) succeeds
    }
  }
}

test "a drawing that's on a line and touches itself is refused for touching" {
  folded = drawing([(0.0, 0.0), (0.5, 0.0), (1.0, 0.0), (0.7, 0.0)])
  crossed = drawing([(0.0, 0.0), (0.4, 1e-11), (0.6, -1e-11), (1.0, 0.0)])
  expect Opening.polygon(each(folded, crossed)) fails :crosses_itself
}
