// Measures circles that have been placed, knowing nothing of what was asked for.

import math { pi, tau }
import ./layout { Circle }
import ./total { Total }

// The space between two circles, as a share of their radii added together. An overlap is negative.
pub fn gap(a: Circle, b: Circle) -> F64 {
  reach = a.radius + b.radius
  ((b.x - a.x).hypot(b.y - a.y) - reach) / reach
}

// Two radii can add up to more than a float holds, and the gap then wouldn't be a number.
pub fn is_overlapping(a: Circle, b: Circle, tolerance: F64) -> Bool {
  claim result == overlap(a, b, tolerance)

  if (a.radius + b.radius).is_finite() { return gap(a, b) < -tolerance }
  gap(halved(a), halved(b)) < -tolerance
}

fn halved(circle: Circle) -> Circle {
  Circle { x: circle.x / 2.0, y: circle.y / 2.0, radius: circle.radius / 2.0 }
}

// Says that floats can measure this circle, as `is_real` states.
pub fn is_in_range(circle: Circle) -> Bool {
  F64.smallest_normal() <= circle.radius < F64.infinity()
    and circle.x.is_finite()
    and circle.y.is_finite()
}

// The angle at a circle's center, from its first neighbor's center past the others to its last's.
pub fn swept_angle(circles: [Circle], corner: Int, neighbors: [Int]) -> F64 {
  from = circles[corner]
  headings = neighbors.map(to => (circles[to].y - from.y).atan2(circles[to].x - from.x))
  var sum = Total()
  for at in 1..headings.size {
    // A triangle's angle can be within rounding of 0 or of pi, so this wraps far from both.
    step = headings[at] - headings[at - 1]
    sum.add(if step < -0.5 * pi { step + tau } else if step > 1.5 * pi { step - tau } else { step })
  }

  sum.value
}

// This looks from the smallest circle, since from a huge one, two tiny ones can lie in what rounds
// to the same direction.
pub fn is_counterclockwise(a: Circle, b: Circle, c: Circle) -> Bool {
  if a.radius <= b.radius and a.radius <= c.radius { return turns_left(a, b, c) }
  if b.radius <= c.radius { turns_left(b, c, a) } else { turns_left(c, a, b) }
}

// The sides are scaled to about 1, so that their products can't overflow or vanish.
fn turns_left(from: Circle, first: Circle, second: Circle) -> Bool {
  (first.x - from.x) / first.radius * ((second.y - from.y) / second.radius)
    > (first.y - from.y) / first.radius * ((second.x - from.x) / second.radius)
}

// With every step counterclockwise, each turn rises past the circle's own height once.
pub fn turns_around(circles: [Circle], corner: Int, neighbors: [Int]) -> Int {
  height = circles[corner].y
  var turns = 0
  for at, neighbor in neighbors {
    next = neighbors[(at + 1) % neighbors.size]
    if circles[neighbor].y < height <= circles[next].y { turns += 1 }
  }

  turns
}

// The rest is how claims state `gap`, `is_overlapping` and `is_in_range`. It's kept apart from that
// code, so that one slip can't change both.

// The distance between the centers, less the sum of the radii, as a share of that sum.
pub spec fn true_gap(a: Circle, b: Circle) -> F64 {
  distance = (b.x - a.x).hypot(b.y - a.y)
  (distance - (a.radius + b.radius)) / (a.radius + b.radius)
}

pub spec fn touch(a: Circle, b: Circle, tolerance: F64) -> Bool {
  true_gap(a, b).abs() <= tolerance
}

// Says that the gap is below zero by more than the tolerance, at a size where floats can measure
// it.
pub spec fn overlap(a: Circle, b: Circle, tolerance: F64) -> Bool {
  if (a.radius + b.radius).is_finite() {
    true_gap(a, b) < -tolerance
  } else {
    true_gap(at_half_size(a), at_half_size(b)) < -tolerance
  }
}

spec fn at_half_size(circle: Circle) -> Circle {
  Circle { x: circle.x / 2.0, y: circle.y / 2.0, radius: circle.radius / 2.0 }
}

// Below the smallest normal float, a distance has too few digits for a gap to show in it.
pub spec fn is_real(circle: Circle) -> Bool {
  circle.x.is_finite()
    and circle.y.is_finite()
    and circle.radius.is_finite()
    and circle.radius >= F64.smallest_normal()
}
