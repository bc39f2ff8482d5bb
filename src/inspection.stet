// Measures finished circles against what was asked for. This alone decides whether packing worked.

import ./boundary { Boundary }
import ./layout { Circle }
import ./pattern { Pattern }
import ./radii { angle_sum, target_angle }

// A place where circles fall short of being a packing.
pub type Flaw =
  | out_of_range(corner: Int)
  | wrong_angle(corner: Int, error: F64)
  | no_contact(first: Int, second: Int, gap: F64)
  | folded(triangle: Int)
  | wrong_turns(corner: Int)

Flaw is Shown {
  fn text(self) -> Text {
    match self {
      :out_of_range(corner) => "circle {corner} is too large or too small for a float"
      :wrong_angle(corner, error) => "the angle at corner {corner} is off by {error} radians"
      :no_contact(first, second, gap) =>
        "circles {first} and {second} have a gap of {gap} times their radii"
      :folded(triangle) => "the circles of triangle {triangle} aren't in counterclockwise order"
      :wrong_turns(corner) => "the neighbors of circle {corner} don't go around it exactly once"
    }
  }
}

// The space between two circles, as a share of their radii added together. An overlap is negative.
pub fn gap(a: Circle, b: Circle) -> F64 {
  reach = a.radius + b.radius
  ((b.x - a.x).hypot(b.y - a.y) - reach) / reach
}

// How far each corner's angle is over its target, in radians. It's 0 where the radius was given.
pub fn angle_errors(pattern: Pattern, boundary: Boundary, circles: [Circle]) -> List<F64> {
  radii = circles.map(circle => circle.radius)
  List.filled_by(circles.size, corner => {
    target = target_angle(boundary, corner) else return 0.0
    angle_sum(pattern, radii, corner) - target
  })
}

// Each test is written so that a NaN fails it.
pub fn find_flaw(pattern: Pattern, circles: [Circle], errors: [F64], tolerance: F64) -> Flaw? {
  for corner, circle in circles {
    if not (0.0 < circle.radius < F64.infinity()
        and circle.x.is_finite()
        and circle.y.is_finite()) {
      return :out_of_range(corner)
    }
  }

  for corner, error in errors {
    if not (error.abs() <= tolerance) { return :wrong_angle(corner, error) }
  }

  for at, [a, b, c] in pattern.triangles {
    for (first, second) in [(a, b), (b, c), (c, a)] {
      error = gap(circles[first], circles[second])
      if not (error.abs() <= tolerance) { return :no_contact(first, second, error) }
    }

    if not is_counterclockwise(circles[a], circles[b], circles[c]) { return :folded(at) }
  }

  for corner in 0..pattern.corner_count {
    if pattern.is_inner(corner) and turns_around(circles, corner, pattern.neighbors(corner)) != 1 {
      return :wrong_turns(corner)
    }
  }

  none
}

// This looks from the smallest circle, since from a huge one, two tiny ones can lie in what rounds
// to the same direction.
fn is_counterclockwise(a: Circle, b: Circle, c: Circle) -> Bool {
  if a.radius <= b.radius and a.radius <= c.radius { return turns_left(a, b, c) }
  if b.radius <= c.radius { turns_left(b, c, a) } else { turns_left(c, a, b) }
}

// The sides are scaled to about 1, so that their products can't overflow or vanish.
fn turns_left(from: Circle, first: Circle, second: Circle) -> Bool {
  (first.x - from.x) / first.radius * ((second.y - from.y) / second.radius)
    > (first.y - from.y) / first.radius * ((second.x - from.x) / second.radius)
}

// With every step counterclockwise, each turn rises past the circle's own height once.
fn turns_around(circles: [Circle], corner: Int, neighbors: [Int]) -> Int {
  height = circles[corner].y
  var turns = 0
  for at, neighbor in neighbors {
    next = neighbors[(at + 1) % neighbors.size]
    if circles[neighbor].y < height <= circles[next].y { turns += 1 }
  }

  turns
}
