// The outline that a shell grows from.

import math { tau }
import vectors { vec2 }
import ./numbers { Positive, max_coordinate }

// In a drawing, x points away from the middle of the coil and y points up.
pub type Point = vectors.Vec2<F64>

// How many points to put around the rim.
pub type Detail = Int where it >= 3

pub type BadOpening = out_of_range | no_area | crosses_itself

BadOpening is Shown {
  fn text(self) -> Text {
    match self {
      :out_of_range => "a coordinate of the opening isn't a number between -1e30 and 1e30"
      :no_area => "the opening encloses no area"
      :crosses_itself => "the opening's outline crosses or touches itself"
    }
  }
}

// A closed outline that doesn't cross itself, with the middle of its bounding box at the origin.
// The points keep the order in which they were drawn. Each has a place, which is the fraction of
// the way around the rim that it is from the first.
pub type Opening { pub readonly points: List<Point>, pub readonly places: List<F64> }
  where points.size >= 3 and places.size == points.size

const default_detail = 96

// Anything smaller is under 1e-30 across, and its faces' areas couldn't be squared.
const min_area = 1e-60

// Points closer than this fraction of a drawing's size differ only by rounding.
const sameness = 1e-10

// Joins the corners with straight lines, which are divided so that the rim has at least `detail`
// points. Every corner is kept.
pub fn Opening.polygon(corners: [Point], detail: Detail = default_detail) -> Opening
    fails BadOpening {
  outline = checked_outline(corners)
  spacing = perimeter(outline) / F64(detail)
  var points = List<Point>()
  for i, from in outline {
    to = outline[(i + 1) % outline.size]
    parts = ((to - from).length() / spacing).ceil().to_int() else panic("no side outruns the rim")
    points.push(from)
    for part in 1..parts { points.push(from.mix(to, F64(part) / F64(parts))) }
  }

  centered(points)
}

// Rounds off the corners of a rough drawing, and spaces `detail` points evenly around the curve.
pub fn Opening.rounded(corners: [Point], detail: Detail = default_detail) -> Opening
    fails BadOpening {
  var curve = checked_outline(corners)
  while curve.size < 4 * detail { curve = subdivided(curve) }
  centered(checked_outline(evenly_spaced(curve, detail)))
}

// The rim starts at the outermost point, and goes over the top first.
pub fn Opening.ellipse(
  width: Positive,
  height: Positive,
  detail: Detail = default_detail,
) -> Opening fails BadOpening {
  centered(checked_outline(List.filled_by(detail, i => {
    angle = tau * F64(i) / F64(detail)
    vec2(width * angle.cos(), height * angle.sin()) / 2
  })))
}

internal fn Opening.is_clockwise(self) -> Bool { signed_area(@points) < 0.0 }

// Returns the radius if the opening is a circle, and about the width if it's a slit.
internal fn Opening.girth(self) -> F64 { 2.0 * signed_area(@points).abs() / perimeter(@points) }

// Returns how far a point is from a place, by the shorter way around. That's at most a half.
internal fn Opening.distance(self, point: Size, place: F64) -> F64 {
  apart = @places[point] - place
  (apart - apart.round()).abs()
}

// Returns how far a point is from the one before it and the one after it, as fractions of the rim.
internal fn Opening.gaps_around(self, point: Size) -> (F64, F64) {
  before = if point == 0 { @places[@places.size - 1] - 1.0 } else { @places[point - 1] }
  after = if point == @places.size - 1 { 1.0 } else { @places[point + 1] }
  (@places[point] - before, after - @places[point])
}

internal fn Opening.point_nearest(self, place: F64) -> Size {
  var nearest = 0
  for point in 1..@points.size {
    if @distance(point, place) < @distance(nearest, place) { nearest = point }
  }

  nearest
}

// Returns the direction that's straight out of the rim at a point. At a corner, it's halfway
// between those of the two sides.
internal fn Opening.outward_at(self, point: Size) -> Point {
  here = @points[point]
  arriving = (here - @points[(point + @points.size - 1) % @points.size]).normalize_or_zero()
  leaving = (@points[(point + 1) % @points.size] - here).normalize_or_zero()

  // The sides of a needle-sharp corner cancel out.
  along = (arriving + leaving).normalize() else return arriving
  if @is_clockwise() { along.perpendicular() } else { -along.perpendicular() }
}

// Drops repeated points, and refuses an outline that has no clear inside.
fn checked_outline(drawn: [Point]) -> List<Point> fails BadOpening {
  if not drawn.all(p => p.x.abs() <= max_coordinate and p.y.abs() <= max_coordinate) {
    fail :out_of_range
  }

  points = without_repeats(drawn)
  if points.size < 3 { fail :no_area }
  if crosses_itself(points) { fail :crosses_itself }
  if signed_area(points).abs() < min_area or is_on_a_line(points) { fail :no_area }
  points
}

// Whether some straight line passes all the points, to within `sameness` of their length.
fn is_on_a_line(points: [Point]) -> Bool {
  start = farthest_from(points[0], points)
  chord = farthest_from(start, points) - start
  level = points.map(point => {
    vec2(chord.dot(point - start), chord.cross(point - start)) / chord.length_squared()
  })

  // The best line can slope a little from the chord. The points' spread about it falls and then
  // rises with that slope, so it can be searched by thirds.
  var low = -2.0 * sameness, high = 2.0 * sameness
  for _ in 0..40 {
    (first, second) = ((2.0 * low + high) / 3.0, (low + 2.0 * high) / 3.0)
    if spread_at(first, level) < spread_at(second, level) { high = second } else { low = first }
  }

  spread_at(low, level) <= 2.0 * sameness
}

fn farthest_from(start: Point, points: [Point]) -> Point {
  points.max_by(point => (point - start).length_squared()) else panic("an outline has points")
}

// Returns the height of the narrowest strip of that slope that holds the points.
fn spread_at(slope: F64, points: [Point]) -> F64 {
  var low = F64.infinity(), high = -F64.infinity()
  for point in points {
    height = point.y - slope * point.x
    (low, high) = (min(low, height), max(high, height))
  }

  high - low
}

// Drops each point that repeats the one before it, and any last ones that only close the outline.
fn without_repeats(drawn: [Point]) -> List<Point> {
  [first, ..] = drawn else return []
  var size = 0.0
  for point in drawn { size = max(size, (point - first).length()) }

  var points: List<Point> = [first]
  for point in drawn {
    if (point - points[points.size - 1]).length() > sameness * size { points.push(point) }
  }

  while points.size > 1 and (points[points.size - 1] - first).length() <= sameness * size {
    _ = points.pop()
  }

  points
}

fn centered(points: [Point]) -> Opening {
  require points.size >= 3

  var low = points[0], high = points[0]
  for point in points { (low, high) = (low.min(point), high.max(point)) }
  middle = low.mix(high, 0.5)

  length = perimeter(points)
  var places = List<F64>(), covered = 0.0
  for i in 0..points.size {
    places.push(covered / length)
    covered += side_length(points, i)
  }

  Opening { points: points.map(point => point - middle), places }
}

fn crosses_itself(points: [Point]) -> Bool {
  for i in 0..points.size {
    // Neighboring sides share a corner, and the last side is a neighbor of the first.
    for j in i + 2..if i == 0 { points.size - 1 } else { points.size } {
      if sides_meet(points[i], points[i + 1], points[j], points[(j + 1) % points.size]) {
        return true
      }
    }
  }

  false
}

fn sides_meet(a: Point, b: Point, c: Point, d: Point) -> Bool {
  // Comparing the boxes also tells apart two sides that lie on one line.
  overlap = a.max(b).min(c.max(d)) - a.min(b).max(c.min(d))
  overlap.x >= 0.0 and overlap.y >= 0.0 and straddles(a, b, c, d) and straddles(c, d, a, b)
}

// Whether the side from c to d reaches the line through a and b.
fn straddles(a: Point, b: Point, c: Point, d: Point) -> Bool {
  (b - a).cross(c - a).sign() * (b - a).cross(d - a).sign() <= 0.0
}

// It's positive if the outline runs counterclockwise.
fn signed_area(points: [Point]) -> F64 {
  var twice = 0.0
  for i in 2..points.size {
    twice += (points[i - 1] - points[0]).cross(points[i] - points[0])
  }

  twice / 2.0
}

fn side_length(points: [Point], i: Int) -> F64 {
  (points[(i + 1) % points.size] - points[i]).length()
}

fn perimeter(points: [Point]) -> F64 {
  var total = 0.0
  for i in 0..points.size { total += side_length(points, i) }
  total
}

// Doubles the points, on the way to the cubic B-spline that they control.
fn subdivided(points: [Point]) -> List<Point> {
  var finer = List<Point>()
  for i, point in points {
    before = points[(i + points.size - 1) % points.size]
    after = points[(i + 1) % points.size]
    finer.push((before + point * 6 + after) / 8)
    finer.push(point.mix(after, 0.5))
  }

  finer
}

fn evenly_spaced(curve: [Point], count: Detail) -> List<Point> {
  spacing = perimeter(curve) / F64(count)
  var points = List<Point>(), start = 0.0
  for i, from in curve {
    length = side_length(curve, i)
    while points.size < count and F64(points.size) * spacing < start + length {
      along = (F64(points.size) * spacing - start) / length
      points.push(from.mix(curve[(i + 1) % curve.size], along))
    }

    start += length
  }

  points
}
