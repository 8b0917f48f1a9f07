// A strip of neighboring panels, and finding the few of them that a triangle may meet.
//
// On a fine rim, a rib's panels are long slanted slivers, and the box around each one overlaps
// those of thousands more. But seen along their length, a strip of them is small and thin.

import vectors { Vec2, vec2 }
import ./numbers { Vector }
import ./triangle { Box, Triangle }

// It's the panels from `start` up to `end`. In its view, they're within `half_size` of `middle`.
internal type Strip {
  start: Size,
  end: Size,
  box: Box,
  view: View,
  middle: Vec2<F64>,
  half_size: Vec2<F64>,
  quarters: List<Strip>,
}

// Looks along a panel's longest side, so that the panel lies level.
data View { origin: Vector, across: Vector, up: Vector }

// A strip of no more panels than this has no quarters.
const shortest = 16

// The panels are in order around the rim.
// allow(deep-input): Each level has a quarter of the panels.
internal fn Strip.new(panels: [Triangle], start: Size, end: Size) -> Strip {
  decreases end - start

  view = View(panels[(start + end) / 2])
  var box = Box.empty(), low = vec2(0.0, 0.0), high = low
  for panel in panels[start..end] {
    box = box.union(panel.box())
    for corner in view.of(panel) { (low, high) = (low.min(corner), high.max(corner)) }
  }

  length = end - start
  var quarters = List<Strip>()
  if length > shortest {
    for i in 0..4 {
      quarters.push(Strip(panels, start + length * i / 4, start + length * (i + 1) / 4))
    }
  }

  Strip { start, end, box, view, middle: low.mix(high, 0.5), half_size: (high - low) / 2, quarters }
}

// Adds the panels whose boxes meet `box`, but leaves out most that are well clear of the probe.
// allow(deep-input): Each level has a quarter of the panels.
internal fn Strip.find(
  self,
  panels: [Triangle],
  probe: Triangle,
  box: Box,
  tolerance: F64,
  edit found: List<Int>,
) {
  if not @box.intersects(box) or @is_clear_of(probe, 2.0 * tolerance) { return }
  for quarter in @quarters { quarter.find(panels, probe, box, tolerance, edit found) }
  if not @quarters.is_empty() { return }
  for i in @start..@end {
    if panels[i].box().intersects(box) { found.push(i) }
  }
}

// Whether a level line, or one along a side of the probe, passes between the two in this view.
fn Strip.is_clear_of(self, probe: Triangle, margin: F64) -> Bool {
  corners = @view.of(probe)
  (a, b, c) = (corners[0] - @middle, corners[1] - @middle, corners[2] - @middle)
  for line in [vec2(1.0, 0.0), b - a, c - b, a - c] {
    extent = line.x.abs() * (@half_size.y + margin) + line.y.abs() * (@half_size.x + margin)
    (first, second, third) = (line.cross(a), line.cross(b), line.cross(c))
    if first > extent and second > extent and third > extent { return true }
    if first < -extent and second < -extent and third < -extent { return true }
  }

  false
}

// A panel with no area gives a view in which nothing is ever clear.
fn View.new(panel: Triangle) -> View {
  sides = [panel.b - panel.a, panel.c - panel.b, panel.a - panel.c]
  longest = sides.max_by(side => side.length_squared()) else panic("there are three")
  up = sides[0].cross(sides[1]).normalize_or_zero()
  View { origin: panel.a, across: up.cross(longest).normalize_or_zero(), up }
}

fn View.of(self, t: Triangle) -> [Vec2<F64>; 3] { [@place(t.a), @place(t.b), @place(t.c)] }

fn View.place(self, point: Vector) -> Vec2<F64> {
  vec2((point - @origin).dot(@across), (point - @origin).dot(@up))
}
