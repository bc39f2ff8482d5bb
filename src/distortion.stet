// Compares circles before and after they're scaled and moved. Floats are coarser away from the
// origin, so that can round small circles out of their places.

import math { tau }
import ./extent { are_apart, find_overlap }
import ./goals { Goal }
import ./layout { Circle }
import ./measures { gap, is_counterclockwise, is_in_range, is_real, swept_angle, touch }

// The margin by which a boundary circle's neighbors are short of a full turn. No angle may change
// by that much, whatever the tolerance.
const max_change = 1e-6

// Returns a corner where the circles have lost something that they had before. So a failed attempt
// isn't held to what it had already missed.
pub fn find(before: [Circle], after: [Circle], edges: [(Int, Int)], tolerance: F64) -> Int? {
  claim if result is none {
    every circle in after { is_real(circle) }
  }

  claim if result is none {
    every (a, b) in edges {
      if touch(before[a], before[b], tolerance) { touch(after[a], after[b], tolerance) }
    }
  }

  claim if result is none and find_overlap(before, tolerance) is none {
    are_apart(after, tolerance)
  }

  if after.find_where(circle => not is_in_range(circle)) is some(corner) { return corner }

  touching = edges.filter(((a, b)) => gap(before[a], before[b]).abs() <= tolerance)
  for (a, b) in touching {
    if not (gap(after[a], after[b]).abs() <= tolerance) { return a }
  }

  for corner, change in angle_changes(before, after, touching) {
    if not (change < max_change and change <= tolerance) { return corner }
  }

  if find_folded(before, after, touching) is some(corner) { return corner }

  (first, _) = try find_overlap(after, tolerance)
  if find_overlap(before, tolerance) is none { first } else { none }
}

// Says that each error which was within the tolerance still is.
pub spec fn keeps_errors(before: [F64], after: [F64], tolerance: F64) -> Bool {
  every corner, error in after {
    if before.get(corner) is some(earlier) and earlier.abs() <= tolerance {
      error.abs() <= tolerance
    }
  }
}

// Returns a corner whose angle error was within the tolerance, and no longer is.
pub fn find_missed_angle(before: [F64], after: [F64], tolerance: F64) -> Int? {
  claim (result is none) == keeps_errors(before, after, tolerance)

  for corner, error in after {
    was_met = before.get(corner) is some(earlier) and earlier.abs() <= tolerance
    if was_met and not (error.abs() <= tolerance) { return corner }
  }

  none
}

// Says that neighbors which went less than once around a boundary circle still do.
pub spec fn keeps_fans_open(before: [Circle], after: [Circle], goals: [Goal]) -> Bool {
  every corner, goal in goals {
    if goal.aim is not :closed and swept_angle(before, corner, goal.neighbors) < tau {
      swept_angle(after, corner, goal.neighbors) < tau
    }
  }
}

// Returns a boundary corner whose neighbors have come to make a full turn. One fit can't use up the
// margin that packing leaves, but several can.
pub fn find_full_turn(before: [Circle], after: [Circle], goals: [Goal]) -> Int? {
  claim if result is none { keeps_fans_open(before, after, goals) }

  for corner, goal in goals {
    was_open = goal.aim is not :closed and swept_angle(before, corner, goal.neighbors) < tau
    if was_open and not (swept_angle(after, corner, goal.neighbors) < tau) { return corner }
  }

  none
}

// For each circle, the most that the angle between any two of its neighbors has changed.
fn angle_changes(before: [Circle], after: [Circle], edges: [(Int, Int)]) -> List<F64> {
  var least = List.filled(after.size, 0.0), most = List.filled(after.size, 0.0)
  for (a, b) in edges {
    (x, y) = direction(before[a], before[b])
    (new_x, new_y) = direction(after[a], after[b])
    turn = (x * new_y - y * new_x).atan2(x * new_x + y * new_y)
    for corner in [a, b] {
      least[corner] = min(least[corner], turn)
      most[corner] = max(most[corner], turn)
    }
  }

  List.filled_by(after.size, corner => most[corner] - least[corner])
}

// It's about 1 long, so that products can't overflow or vanish.
fn direction(from: Circle, to: Circle) -> (F64, F64) {
  reach = from.radius + to.radius
  ((to.x - from.x) / reach, (to.y - from.y) / reach)
}

// Returns one of three circles that touch each other, and no longer run the same way around. A
// speck between two large circles can do that with hardly any change in its gaps or angles.
fn find_folded(before: [Circle], after: [Circle], edges: [(Int, Int)]) -> Int? {
  var counts = List.filled(after.size, 0)
  for (a, b) in edges {
    counts[a] += 1
    counts[b] += 1
  }

  // Each edge leads to its busier corner, so that a long fan isn't gone through once for each
  // circle.
  var onward = List.filled(after.size, List<Int>())
  for (a, b) in edges {
    if (counts[a], a) < (counts[b], b) { onward[a].push(b) } else { onward[b].push(a) }
  }

  for a, neighbors in onward {
    for b in neighbors {
      for c in onward[b] {
        if neighbors.has(c) and way_around(before, a, b, c) != way_around(after, a, b, c) {
          return a
        }
      }
    }
  }

  none
}

// Three centers in a line run neither way.
fn way_around(circles: [Circle], a: Int, b: Int, c: Int) -> (Bool, Bool) {
  (
    is_counterclockwise(circles[a], circles[b], circles[c]),
    is_counterclockwise(circles[a], circles[c], circles[b]),
  )
}
