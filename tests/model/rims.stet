// A slow, plain model of where a recipe puts its rims. It reads the recipe's fields and calls none
// of the package's functions. It walks the path in small moves, where the package has a formula.

import shells { Growth, Point, Recipe, Rhythm, Spines, Vector }
import vectors { vec2, vec3 }

pub type Rim = List<Vector>

// Returns the rim of each step, up to and including `last`.
pub fn rims_of(recipe: Recipe, last: Size) -> List<Rim> {
  growth = recipe.growth
  fastest = recipe.spurts?.pace else 1.0
  var rims = List<Rim>(), time = 0.0, center = Vector.zero()
  for step in 0..=last {
    is_hurried = recipe.spurts is some(spurts) and beat_at(spurts.rhythm, step) is not none
    duration = if step > 0 and is_hurried { fastest } else { 1.0 }
    if step > 0 {
      center += travel(growth, time, duration)
      time += duration
    }

    heading = (growth.turn * time).to_radians()
    pillar = pillar_of(growth, duration, fastest)
    rims.push(outline_at(recipe, step).map(drawn => {
      point = turned(drawn, growth.twist * time)
      x = max(point.x, -pillar)
      offset = vec3(x * heading.cos(), point.y, x * heading.sin())
      handed(growth, center + offset * growth.widening.pow(time))
    }))
  }

  rims
}

// The tip is behind the first rim, by twice the opening's area over its perimeter.
pub fn tip_of(recipe: Recipe) -> Vector {
  points = recipe.opening.points
  handed(recipe.growth, vec3(0.0, 0.0, -twice_area(points).abs() / length_to(points, points.size)))
}

// Whether the rim's points run counterclockwise, as seen from in front of the opening.
pub fn runs_counterclockwise(recipe: Recipe) -> Bool {
  (twice_area(recipe.opening.points) > 0.0) != recipe.growth.is_left_handed
}

// Returns which step of its beat this is, counting from 1, or none between beats.
pub fn beat_at(rhythm: Rhythm, step: Size) -> Int? {
  var start: Int = rhythm.start
  while start + rhythm.period <= step { start += rhythm.period }
  if start <= step < start + rhythm.lasts { step - start + 1 } else { none }
}

// Returns the fraction of the way around the outline that each of its points is.
pub fn places_of(points: [Point]) -> List<F64> {
  List.filled_by(points.size, i => length_to(points, i) / length_to(points, points.size))
}

// Returns how far apart two places are, by the shorter way around.
pub fn apart(a: F64, b: F64) -> F64 {
  one_way = (a - b).floor_mod(1.0)
  min(one_way, 1.0 - one_way)
}

// Adds up the opening's velocity by Simpson's rule, in moves so small that it's good to 1e-11.
fn travel(growth: Growth, start: F64, duration: F64) -> Vector {
  moves = 128
  tick = duration / F64(moves)
  var total = Vector.zero()
  for move in 0..moves {
    time = start + F64(move) * tick
    middle = velocity(growth, time + tick / 2.0)
    total += (velocity(growth, time) + middle * 4 + velocity(growth, time + tick)) * tick / 6
  }

  total
}

fn velocity(growth: Growth, time: F64) -> Vector {
  heading = (growth.turn * time).to_radians()
  level = vec2(-heading.sin(), heading.cos()) * growth.advance
  vec3(level.x, -growth.drop, level.y) * growth.widening.pow(time)
}

// Returns how far in the pillar is. That's nine tenths of the way to where a point would move
// backward in this step, or if it's farther, 95% of the way to the pivot, less what the longest
// step widens by.
fn pillar_of(growth: Growth, duration: F64, fastest: F64) -> F64 {
  if growth.turn == 0.0 { return F64.infinity() }

  // The first rim is where z is 0, and turning takes a point back by this much for each unit.
  setback = (growth.turn * duration).to_radians().sin() * growth.widening.pow(duration)
  to_backward = travel(growth, 0.0, duration).z / setback
  to_pivot = growth.advance / growth.turn.to_radians()
  max(0.9 * to_backward, 0.95 * to_pivot / growth.widening.pow(fastest))
}

fn turned(point: Point, degrees: F64) -> Point {
  angle = point.y.atan2(point.x) + degrees.to_radians()
  vec2(angle.cos(), angle.sin()) * point.length()
}

fn handed(growth: Growth, point: Vector) -> Vector {
  if growth.is_left_handed { vec3(point.x, point.y, -point.z) } else { point }
}

// Returns the drawing with this step's ribs, flare and spines.
fn outline_at(recipe: Recipe, step: Size) -> List<Point> {
  var scale = 1.0
  for ribs in recipe.ribs {
    swell = swell_at(ribs.rhythm, step)
    scale *= 1.0 + ribs.height * (3.0 * swell.powi(2) - 2.0 * swell.powi(3))
  }

  if recipe.spurts is some(spurts) and beat_at(spurts.rhythm, step) is some(nth) {
    scale *= 1.0 + spurts.flare * (F64(nth) / F64(spurts.rhythm.lasts)).powi(2)
  }

  var outline = recipe.opening.points.map(point => point * scale)
  for spines in recipe.spines {
    swell = swell_at(spines.rhythm, step)
    if swell == 0.0 { continue }
    for i, shift in full_spine(recipe.opening.points, spines) {
      outline[i] += shift * swell.powi(2)
    }
  }

  outline
}

// Returns how far each point moves when a spine is at its longest.
fn full_spine(points: [Point], spines: Spines) -> List<Point> {
  places = places_of(points)
  tip = places.find_min_by(place => apart(place, spines.place)) else panic("a rim has points")
  direction = unit(side_normal(points, tip + points.size - 1) + side_normal(points, tip))
  List.filled_by(points.size, i => {
    taper = if i == tip { 1.0 } else { 1.0 - 2.0 * apart(places[i], places[tip]) / spines.width }
    direction * spines.length * max(taper, 0.0).powi(2)
  })
}

// Returns the direction that's straight out of the side that starts at a point.
fn side_normal(points: [Point], from: Int) -> Point {
  side = points[(from + 1) % points.size] - points[from % points.size]
  unit(vec2(side.y, -side.x) * twice_area(points))
}

fn unit(point: Point) -> Point { point / point.length() }

fn swell_at(rhythm: Rhythm, step: Size) -> F64 {
  nth = beat_at(rhythm, step) else return 0.0
  F64(min(nth, rhythm.lasts + 1 - nth)) / F64((rhythm.lasts + 1) / 2)
}

fn twice_area(points: [Point]) -> F64 {
  var total = 0.0
  for i, point in points { total += point.cross(points[(i + 1) % points.size]) }
  total
}

fn length_to(points: [Point], end: Int) -> F64 {
  var total = 0.0
  for i in 0..end {
    total += (points[(i + 1) % points.size] - points[i]).length()
  }

  total
}
