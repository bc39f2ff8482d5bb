// Checks packings against the rules, from their centers and radii. Nothing here uses the package's
// own ways of measuring, so that one slip can't change both.
import circles { Boundary, Bounds, Circle, Fitted, NotPacked, Packing, Pattern, Triangle }
import math { pi, tau }

pub const nearly_a_turn = tau - 1e-6

// Checks all that a success promises.
pub fn expect_packed(
  triangles: [Triangle],
  boundary: Boundary,
  packing: Packing,
  slack: F64 = 1e-6,
) {
  expect_conditions_met(triangles, boundary, packing, slack)
  angles = angles_between_centers(triangles, packing.circles, slack)
  for corner, _ in boundary { expect angles[corner] < nearly_a_turn }
}

// Checks that the corner which is blamed has a full turn, and that the attempt is otherwise packed.
pub fn expect_full_turn(
  triangles: [Triangle],
  boundary: Boundary,
  refused: NotPacked,
  slack: F64 = 1e-6,
) {
  expect_conditions_met(triangles, boundary, refused.attempt, slack)
  angles = angles_between_centers(triangles, refused.attempt.circles, slack)
  expect refused.flaw is :full_turn(corner)
    and boundary.has(corner)
    and angles[corner] >= nearly_a_turn
}

// Checks all that a success promises, but for how far the neighbors go around each boundary circle.
fn expect_conditions_met(triangles: [Triangle], boundary: Boundary, packing: Packing, slack: F64) {
  circles = packing.circles
  expect circles.size == Set.of(triangles.flat_map(triangle => triangle)).size
  expect circles.all(circle => circle.radius > 0.0)

  gaps = gaps_by_edge(triangles, circles)
  for _, gap in gaps { expect gap.abs() <= slack }
  expect_contacts(packing, gaps, 1e-15)

  for corner, turn in angles_between_centers(triangles, circles, slack) {
    match boundary.get(corner) {
      none => expect turn.is_near(tau, slack)
      some(:radius(radius)) => expect circles[corner].radius == radius
      some(:angle(angle)) => expect turn.is_near(angle, slack)
      some(:at_least(least, limit)) => {
        expect circles[corner].radius >= least and turn <= limit + slack
        expect circles[corner].radius == least or turn.is_near(limit, slack)
      }
    }
  }

  expect packing.angle_errors.size == circles.size and packing.worst_angle_error() <= slack
}

// Checks that a packing's gaps and angle errors are those of its circles, however large they are.
pub fn expect_true_errors(triangles: [Triangle], boundary: Boundary, packing: Packing) {
  circles = packing.circles
  expect_contacts(packing, gaps_by_edge(triangles, circles), 1e-9)

  angles = angles_from_radii(triangles, circles)
  sides = Set.of(triangles.flat_map([a, b, c] => [(a, b), (b, c), (c, a)]))
  rim = sides.keys().filter(((a, b)) => not sides.has((b, a)))
  (after, before) = (Map.of_pairs(rim), Map.of(rim, ((a, b)) => (b, a)))
  expect packing.angle_errors.size == circles.size
  for corner, error in packing.angle_errors {
    match boundary.get(corner) {
      none => expect error.is_near(angles[corner] - tau, 1e-6)
      some(:radius(radius)) => expect error == 0.0 and circles[corner].radius == radius
      some(:angle(angle)) => expect spans(
        circles[corner],
        circles[after[corner]],
        circles[before[corner]],
        angle + error,
      )
      some(:at_least(least, limit)) => {
        expect circles[corner].radius >= least
        if circles[corner].radius == least { expect error >= 0.0 }
        expect (circles[corner].radius == least and error == 0.0)
          or spans(circles[corner], circles[after[corner]], circles[before[corner]], limit + error)
      }
    }
  }
}

// Checks that the packing is centered in the rectangle and reaches two opposite sides, and that one
// factor has scaled every radius and distance. Rounding is a share of the rectangle's largest
// number.
pub fn expect_fitted(before: Packing, target: Bounds, fitted: Fitted) {
  Fitted { packing, factor } = fitted
  rounding = 1e-14 * max(max(-target.min_x, target.max_x), max(-target.min_y, target.max_y))
  [left, right, below, above] = [
    packing.circles.map(c => c.x - target.min_x - c.radius).min() else panic("no circles"),
    packing.circles.map(c => target.max_x - c.x - c.radius).min() else panic("no circles"),
    packing.circles.map(c => c.y - target.min_y - c.radius).min() else panic("no circles"),
    packing.circles.map(c => target.max_y - c.y - c.radius).min() else panic("no circles"),
  ]

  expect left.is_near(right, rounding) and below.is_near(above, rounding)
  expect min(left, below).is_near(0.0, rounding)

  expect factor > 0.0
    and packing.circles.map(c => c.radius) == before.circles.map(c => c.radius * factor)
  (from, to) = (before.circles[0], packing.circles[0])
  for corner, circle in before.circles {
    expect (packing.circles[corner].x - to.x).is_near((circle.x - from.x) * factor, rounding)
    expect (packing.circles[corner].y - to.y).is_near((circle.y - from.y) * factor, rounding)
  }

  expect packing.rounds == before.rounds
    and packing.contacts.map(c => (c.first, c.second))
      == before.contacts.map(c => (c.first, c.second))
}

// Says that going once around a circle from its first neighbor meets the others in the given order.
// It adds up no angles, and only compares directions.
pub fn meets_in_order(pattern: Pattern, packing: Packing, corner: Int) -> Bool {
  from = packing.circles[corner]
  headings = pattern.neighbors(corner).map(neighbor => {
    (packing.circles[neighbor].y - from.y).atan2(packing.circles[neighbor].x - from.x)
  })

  headings.map(heading => (heading - headings[0]).floor_mod(tau)).is_sorted()
}

// Tries every pair.
pub fn has_overlap(packing: Packing, tolerance: F64) -> Bool {
  for first, a in packing.circles {
    for b in packing.circles[first + 1..] {
      if (b.x - a.x).hypot(b.y - a.y) < (a.radius + b.radius) * (1.0 - tolerance) { return true }
    }
  }

  false
}

// Checks that there's one contact for each of these edges, and that it has that edge's gap.
fn expect_contacts(packing: Packing, gaps: Map<(Int, Int), F64>, within: F64) {
  expect packing.contacts.map(c => (c.first, c.second)).sorted() == gaps.keys().sorted()
  for c in packing.contacts { expect c.gap.is_near(gaps[(c.first, c.second)], within) }
}

// Each edge has its lower corner first.
fn gaps_by_edge(triangles: [Triangle], circles: [Circle]) -> Map<(Int, Int), F64> {
  var gaps = Map<(Int, Int), F64>()
  for [i, j, k] in triangles {
    for (from, to) in [(i, j), (j, k), (k, i)] {
      (a, b) = (circles[from], circles[to])
      gaps[(min(from, to), max(from, to))] =
        (b.x - a.x).hypot(b.y - a.y) / (a.radius + b.radius) - 1.0
    }
  }

  gaps
}

// Adds up each corner's angles, and checks that every triangle is counterclockwise.
fn angles_between_centers(triangles: [Triangle], circles: [Circle], slack: F64) -> List<F64> {
  // A loose tolerance excuses gaps and angles, but never the order.
  rounding = min(slack, 1e-5)
  var angles = List.filled(circles.size, 0.0)
  for [i, j, k] in triangles {
    for (corner, next, last) in [(i, j, k), (j, k, i), (k, i, j)] {
      (a, b, c) = (circles[corner], circles[next], circles[last])

      // A clockwise triangle would add more than half a turn, and spoil the total.
      turn = (c.y - a.y).atan2(c.x - a.x) - (b.y - a.y).atan2(b.x - a.x)
      angles[corner] += (turn + rounding).floor_mod(tau) - rounding
      expect (turn + rounding).floor_mod(tau) < pi + 2.0 * rounding
    }
  }

  angles
}

// Adds up the angles that each corner would have if its circles touched.
fn angles_from_radii(triangles: [Triangle], circles: [Circle]) -> List<F64> {
  var angles = List.filled(circles.size, 0.0)
  for [i, j, k] in triangles {
    for (corner, next, last) in [(i, j, k), (j, k, i), (k, i, j)] {
      (a, b, c) = (circles[corner].radius, circles[next].radius, circles[last].radius)
      angles[corner] += angle_opposite(b + c, a + b, a + c)
    }
  }

  angles
}

// The angle between the sides `a` and `b` of a triangle, by the law of cosines.
fn angle_opposite(c: F64, a: F64, b: F64) -> F64 {
  ((a * a + b * b - c * c) / (2.0 * a * b)).acos()
}

// Says that turning by this angle at `a`'s center leads from `b`'s center to `c`'s.
fn spans(a: Circle, b: Circle, c: Circle, angle: F64) -> Bool {
  (bx, by, cx, cy) = (b.x - a.x, b.y - a.y, c.x - a.x, c.y - a.y)
  lengths = bx.hypot(by) * cx.hypot(cy)
  (bx * cx + by * cy).is_near(lengths * angle.cos(), 1e-9 * lengths)
    and (bx * cy - by * cx).is_near(lengths * angle.sin(), 1e-9 * lengths)
}
