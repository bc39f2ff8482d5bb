// Measures finished circles against what was asked for. This alone decides whether packing worked.

import math { pi, tau }
import ./angles { angle_sum, fan_angle }
import ./boundary { Boundary, angle_limit, fits, is_short_of_a_turn }
import ./layout { Circle }
import ./pattern { Pattern, Triangle, has_side }
import ./total { Total }

// A place where circles fall short of being a packing.
pub type Flaw =
  | out_of_range(corner: Int)
  | wrong_angle(corner: Int, error: F64)
  | no_contact(first: Int, second: Int, gap: F64)
  | folded(triangle: Int)
  | wrong_turns(corner: Int)
  | full_turn(corner: Int)
  // Only packing without overlap looks for this.
  | overlap(first: Int, second: Int)

Flaw is Shown {
  fn text(self) -> Text {
    match self {
      :out_of_range(corner) => "circle {corner} is too large or too small for a float"
      :wrong_angle(corner, error) => "the angle at corner {corner} is off by {error} radians"
      :no_contact(first, second, gap) =>
        "circles {first} and {second} have a gap of {gap} times their radii"
      :folded(triangle) => "the circles of triangle {triangle} aren't in counterclockwise order"
      :wrong_turns(corner) => "the neighbors of circle {corner} don't go around it exactly once"
      :full_turn(corner) => "the neighbors of circle {corner} go a full turn or more around it"
      :overlap(first, second) => "circles {first} and {second} overlap"
    }
  }
}

// What a corner's angle is measured against, and its neighbors in order. It holds no length, so
// it stays true when the circles are scaled.
pub data Goal { neighbors: List<Int>, aim: Aim }

pub type Aim =
  // An inner circle's neighbors make a full turn.
  | closed
  // A plain radius was given, so any angle will do.
  | free
  // This angle was given, or is the limit of a circle that has grown.
  | exactly(F64)
  // This is the limit of a circle that hasn't grown.
  | at_most(F64)

// The space between two circles, as a share of their radii added together. An overlap is negative.
pub fn gap(a: Circle, b: Circle) -> F64 {
  reach = a.radius + b.radius
  ((b.x - a.x).hypot(b.y - a.y) - reach) / reach
}

// Two radii can add up to more than a float holds, and the gap then wouldn't be a number.
pub fn is_overlapping(a: Circle, b: Circle, tolerance: F64) -> Bool {
  claim result == overlap(a, b, tolerance)

  if (a.radius + b.radius).is_finite() { return gap(a, b) < -tolerance }
  gap(halved(a), halved(b)) < -tolerance
}

fn halved(circle: Circle) -> Circle {
  Circle { x: circle.x / 2.0, y: circle.y / 2.0, radius: circle.radius / 2.0 }
}

// What each corner's angle has to meet, now that it's known which circles have grown.
pub fn goals(pattern: Pattern, boundary: Boundary, circles: [Circle]) -> List<Goal> {
  proved require fits(pattern, boundary), circles.size == pattern.corner_count

  claim are_goals_of(result, pattern, boundary, circles)

  List.filled_by(circles.size, corner => {
    aim: Aim = match boundary.get(corner) {
      none => :closed
      some(:angle(wanted)) => :exactly(wanted)
      some(:radius(_)) => :free
      some(:at_least(least, limit)) => if circles[corner].radius == least {
        :at_most(limit)
      } else {
        :exactly(limit)
      }
    }

    Goal { neighbors: pattern.neighbors(corner), aim }
  })
}

// How far each corner's angle is over its goal, in radians.
//
// A given angle is measured between the centers, since small gaps can add up to a larger error
// there than the radii show. Around an inner circle the centers always make whole turns, so its
// error is how far its neighbors' radii are from closing.
pub fn angle_errors(goals: [Goal], circles: [Circle]) -> List<F64> {
  claim are_errors_from(goals, circles, result)

  radii = circles.map(circle => circle.radius)
  List.filled_by(goals.size, corner => {
    Goal { neighbors, aim } = goals[corner]
    match aim {
      :closed => fan_angle(radii, corner, neighbors, neighbors.size) - tau
      :exactly(wanted) => swept_angle(circles, corner, neighbors) - wanted
      :free => 0.0
      :at_most(limit) => {
        angle = swept_angle(circles, corner, neighbors)
        if angle < limit { 0.0 } else { angle - limit }
      }
    }
  })
}

// The angle at a circle's center, from its first neighbor's center past the others to its last's.
pub fn swept_angle(circles: [Circle], corner: Int, neighbors: [Int]) -> F64 {
  from = circles[corner]
  headings = neighbors.map(to => (circles[to].y - from.y).atan2(circles[to].x - from.x))
  var sum = Total()
  for at in 1..headings.size {
    // A triangle's angle can be within rounding of 0 or of pi, so this wraps far from both.
    step = headings[at] - headings[at - 1]
    sum.add(if step < -0.5 * pi { step + tau } else if step > 1.5 * pi { step - tau } else { step })
  }

  sum.value
}

// The distance between the centers, less the sum of the radii, as a share of that sum.
pub spec fn true_gap(a: Circle, b: Circle) -> F64 {
  distance = (b.x - a.x).hypot(b.y - a.y)
  (distance - (a.radius + b.radius)) / (a.radius + b.radius)
}

pub spec fn touch(a: Circle, b: Circle, tolerance: F64) -> Bool {
  true_gap(a, b).abs() <= tolerance
}

// Says that the gap is below zero by more than the tolerance, at a size where floats can measure
// it.
pub spec fn overlap(a: Circle, b: Circle, tolerance: F64) -> Bool {
  if (a.radius + b.radius).is_finite() {
    true_gap(a, b) < -tolerance
  } else {
    true_gap(at_half_size(a), at_half_size(b)) < -tolerance
  }
}

spec fn at_half_size(circle: Circle) -> Circle {
  Circle { x: circle.x / 2.0, y: circle.y / 2.0, radius: circle.radius / 2.0 }
}

// Says that there's an error for each corner, and that it's the one that these circles have.
pub spec fn are_true_angle_errors(
  pattern: Pattern,
  boundary: Boundary,
  circles: [Circle],
  errors: [F64],
) -> Bool {
  circles.size == pattern.corner_count
    and errors.size == pattern.corner_count
    and every corner, error in errors {
      if pattern.is_inner(corner) {
        identical(error, angle_sum(pattern, circles.map(circle => circle.radius), corner) - tau)
      } else if boundary.get(corner) is some(:angle(wanted)) {
        identical(error, swept_angle(circles, corner, pattern.neighbors(corner)) - wanted)
      } else if boundary.get(corner) is some(:at_least(least, limit)) {
        angle = swept_angle(circles, corner, pattern.neighbors(corner))
        if circles[corner].radius == least and angle < limit {
          error == 0.0
        } else {
          identical(error, angle - limit)
        }
      } else {
        error == 0.0
      }
    }
}

// Says that each corner's goal has its neighbors, and is what the boundary asks of these circles.
pub spec fn are_goals_of(
  goals: [Goal],
  pattern: Pattern,
  boundary: Boundary,
  circles: [Circle],
) -> Bool {
  circles.size == pattern.corner_count
    and goals.size == pattern.corner_count
    and every corner, goal in goals {
      goal.neighbors == pattern.neighbors(corner) and match boundary.get(corner) {
        none => goal.aim is :closed
        some(:radius(_)) => goal.aim is :free
        some(:angle(wanted)) => identical(goal.aim, Aim.exactly(wanted))
        some(:at_least(least, limit)) => if circles[corner].radius == least {
          identical(goal.aim, Aim.at_most(limit))
        } else {
          identical(goal.aim, Aim.exactly(limit))
        }
      }
    }
}

// Says that there's an error for each goal, and that it's how far these circles are from that.
pub spec fn are_errors_from(goals: [Goal], circles: [Circle], errors: [F64]) -> Bool {
  errors.size == goals.size and every corner, goal in goals {
    Goal { neighbors, aim } = goal
    error = errors[corner]
    match aim {
      :closed => identical(
        error,
        fan_angle(circles.map(circle => circle.radius), corner, neighbors, neighbors.size) - tau,
      )
      :free => error == 0.0
      :exactly(wanted) => identical(error, swept_angle(circles, corner, neighbors) - wanted)
      :at_most(limit) => if swept_angle(circles, corner, neighbors) < limit {
        error == 0.0
      } else {
        identical(error, swept_angle(circles, corner, neighbors) - limit)
      }
    }
  }
}

pub spec fn all_touch(triangles: [Triangle], circles: [Circle], tolerance: F64) -> Bool {
  every t in triangles {
    (every corner in t { 0 <= corner < circles.size })
      and touch(circles[t[0]], circles[t[1]], tolerance)
      and touch(circles[t[1]], circles[t[2]], tolerance)
      and touch(circles[t[2]], circles[t[0]], tolerance)
  }
}

spec fn all_counterclockwise(triangles: [Triangle], circles: [Circle]) -> Bool {
  every t in triangles {
    (every corner in t { 0 <= corner < circles.size })
      and is_counterclockwise(circles[t[0]], circles[t[1]], circles[t[2]])
  }
}

// Below the smallest normal float, a distance has too few digits for a gap to show in it.
pub spec fn is_real(circle: Circle) -> Bool {
  circle.x.is_finite()
    and circle.y.is_finite()
    and circle.radius.is_finite()
    and circle.radius >= F64.smallest_normal()
}

// Says that the circles have this flaw, at the place that it names. A folded triangle can measure
// as most of a turn, so a full turn only counts where there's none.
pub spec fn has_flaw(
  pattern: Pattern,
  circles: [Circle],
  errors: [F64],
  tolerance: F64,
  flaw: Flaw,
) -> Bool {
  match flaw {
    :out_of_range(corner) => circles.get(corner) is some(circle) and not is_real(circle)
    :wrong_angle(corner, error) => errors.get(corner) is some(listed)
      and identical(listed, error)
      and not (error.abs() <= tolerance)
    :no_contact(first, second, gap) => has_side(pattern.triangles, first, second)
      and circles.get(first) is some(a)
      and circles.get(second) is some(b)
      and identical(gap, true_gap(a, b))
      and not touch(a, b, tolerance)
    :folded(at) => pattern.triangles.get(at) is some(t)
      and circles.get(t[0]) is some(a)
      and circles.get(t[1]) is some(b)
      and circles.get(t[2]) is some(c)
      and not is_counterclockwise(a, b, c)
    :wrong_turns(corner) => 0 <= corner < pattern.corner_count
      and pattern.is_inner(corner)
      and turns_around(circles, corner, pattern.neighbors(corner)) != 1
    :full_turn(corner) => 0 <= corner < pattern.corner_count
      and pattern.boundary.has(corner)
      and not is_short_of_a_turn(swept_angle(circles, corner, pattern.neighbors(corner)))
      and all_counterclockwise(pattern.triangles, circles)
    :overlap(first, second) => first < second
      and circles.get(first) is some(a)
      and circles.get(second) is some(b)
      and overlap(a, b, tolerance)
  }
}

// Each test is written so that a NaN fails it.
pub fn find_flaw(pattern: Pattern, circles: [Circle], errors: [F64], tolerance: F64) -> Flaw? {
  require circles.size == pattern.corner_count

  claim if result is none {
    every circle in circles { is_real(circle) }
  }

  claim if result is none {
    every error in errors { error.abs() <= tolerance }
  }

  claim if result is none { all_touch(pattern.triangles, circles, tolerance) }
  claim if result is none {
    every t in pattern.triangles {
      is_counterclockwise(circles[t[0]], circles[t[1]], circles[t[2]])
    }
  }

  claim if result is none {
    every corner in 0..circles.size {
      if pattern.is_inner(corner) {
        turns_around(circles, corner, pattern.neighbors(corner)) == 1
      }
    }
  }

  claim if result is none {
    every corner in pattern.boundary {
      is_short_of_a_turn(swept_angle(circles, corner, pattern.neighbors(corner)))
    }
  }

  claim if result is some(flaw) { has_flaw(pattern, circles, errors, tolerance, flaw) }
  claim result is not some(:overlap(_, _))

  for corner, circle in circles {
    if not is_in_range(circle) { return :out_of_range(corner) }
  }

  for corner, error in errors {
    if not (error.abs() <= tolerance) { return :wrong_angle(corner, error) }
  }

  for at, [a, b, c] in pattern.triangles {
    // Without this, blaming a full turn takes a long search to prove.
    invariant all_counterclockwise(pattern.triangles[..at], circles)

    for (first, second) in [(a, b), (b, c), (c, a)] {
      error = gap(circles[first], circles[second])
      if not (error.abs() <= tolerance) { return :no_contact(first, second, error) }
    }

    // Without this, the proof takes a long search.
    prove touch(circles[a], circles[b], tolerance)
      and touch(circles[b], circles[c], tolerance)
      and touch(circles[c], circles[a], tolerance)
    if not is_counterclockwise(circles[a], circles[b], circles[c]) { return :folded(at) }
  }

  for corner in 0..pattern.corner_count {
    if pattern.is_inner(corner) and turns_around(circles, corner, pattern.neighbors(corner)) != 1 {
      return :wrong_turns(corner)
    }
  }

  for corner in pattern.boundary {
    if not (swept_angle(circles, corner, pattern.neighbors(corner)) < angle_limit) {
      return :full_turn(corner)
    }
  }

  none
}

pub fn is_in_range(circle: Circle) -> Bool {
  F64.smallest_normal() <= circle.radius < F64.infinity()
    and circle.x.is_finite()
    and circle.y.is_finite()
}

// This looks from the smallest circle, since from a huge one, two tiny ones can lie in what rounds
// to the same direction.
pub fn is_counterclockwise(a: Circle, b: Circle, c: Circle) -> Bool {
  if a.radius <= b.radius and a.radius <= c.radius { return turns_left(a, b, c) }
  if b.radius <= c.radius { turns_left(b, c, a) } else { turns_left(c, a, b) }
}

// The sides are scaled to about 1, so that their products can't overflow or vanish.
fn turns_left(from: Circle, first: Circle, second: Circle) -> Bool {
  (first.x - from.x) / first.radius * ((second.y - from.y) / second.radius)
    > (first.y - from.y) / first.radius * ((second.x - from.x) / second.radius)
}

// With every step counterclockwise, each turn rises past the circle's own height once.
pub fn turns_around(circles: [Circle], corner: Int, neighbors: [Int]) -> Int {
  height = circles[corner].y
  var turns = 0
  for at, neighbor in neighbors {
    next = neighbors[(at + 1) % neighbors.size]
    if circles[neighbor].y < height <= circles[next].y { turns += 1 }
  }

  turns
}
