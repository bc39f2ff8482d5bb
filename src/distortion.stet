// Compares circles before and after they're scaled and moved. Floats are coarser away from the
// origin, so that can round small circles out of their places.

import math { tau }
import ./boundary { turn_margin }
import ./extent { are_apart, find_overlap }
import ./goals { Goal }
import ./layout { Circle }
import ./measures { gap, is_counterclockwise, is_in_range, is_real, swept_angle, touch }

// What's compared of a packing, before and after.
pub data Picture { circles: [Circle], angle_errors: [F64] }

// The whole check of a fit. Returns a corner where the picture has lost something that it had
// before, so a failed attempt isn't held to what it had already missed.
pub fn find(
  before: Picture,
  after: Picture,
  edges: [(Int, Int)],
  goals: [Goal],
  tolerance: F64,
) -> Int? {
  claim if result is none {
    every circle in after.circles { is_real(circle) }
  }

  claim if result is none {
    every (a, b) in edges {
      if touch(before.circles[a], before.circles[b], tolerance) {
        touch(after.circles[a], after.circles[b], tolerance)
      }
    }
  }

  claim if result is none and find_overlap(before.circles, tolerance) is none {
    are_apart(after.circles, tolerance)
  }

  claim if result is none {
    keeps_errors(before.angle_errors, after.angle_errors, tolerance)
  }

  claim if result is none { keeps_fans_open(before.circles, after.circles, goals) }

  (was, now) = (before.circles, after.circles)
  if now.find_where(circle => not is_in_range(circle)) is some(corner) { return corner }

  touching = touching_edges(was, edges, tolerance)
  if find_lost_contact(now, touching, tolerance) is some(corner) { return corner }
  if find_bent_angle(was, now, touching, tolerance) is some(corner) { return corner }
  if find_folded(was, now, touching) is some(corner) { return corner }

  // As a statement of its own, this lets `touching` be freed before the search, which needs the
  // most memory.
  find_new_overlap(was, now, tolerance)
    else find_missed_angle(before.angle_errors, after.angle_errors, tolerance)
    else find_full_turn(was, now, goals)
}

fn touching_edges(circles: [Circle], edges: [(Int, Int)], tolerance: F64) -> List<(Int, Int)> {
  claim every (a, b) in edges {
    if touch(circles[a], circles[b], tolerance) { result.has((a, b)) }
  }

  edges.filter(((a, b)) => gap(circles[a], circles[b]).abs() <= tolerance)
}

// Returns one of two circles that touched, and no longer do.
fn find_lost_contact(after: [Circle], touching: [(Int, Int)], tolerance: F64) -> Int? {
  claim if result is none {
    every (a, b) in touching {
      0 <= a < after.size and 0 <= b < after.size and touch(after[a], after[b], tolerance)
    }
  }

  for (a, b) in touching {
    if not (gap(after[a], after[b]).abs() <= tolerance) { return a }
  }

  none
}

// Returns a corner where an angle has changed by more than the tolerance, or by as much as the
// margin that packing leaves short of a full turn.
fn find_bent_angle(
  before: [Circle],
  after: [Circle],
  touching: [(Int, Int)],
  tolerance: F64,
) -> Int? {
  angle_changes(before, after, touching)
    .find_where(change => not (change < turn_margin and change <= tolerance))
}

// For each circle, the most that the angle between any two of its neighbors has changed.
fn angle_changes(before: [Circle], after: [Circle], edges: [(Int, Int)]) -> List<F64> {
  var least = List.filled(after.size, 0.0), most = List.filled(after.size, 0.0)
  for (a, b) in edges {
    (x, y) = direction(before[a], before[b])
    (new_x, new_y) = direction(after[a], after[b])
    turn = (x * new_y - y * new_x).atan2(x * new_x + y * new_y)
    for corner in [a, b] {
      least[corner] = min(least[corner], turn)
      most[corner] = max(most[corner], turn)
    }
  }

  List.filled_by(after.size, corner => most[corner] - least[corner])
}

// It's about 1 long, so that products can't overflow or vanish.
fn direction(from: Circle, to: Circle) -> (F64, F64) {
  reach = from.radius + to.radius
  ((to.x - from.x) / reach, (to.y - from.y) / reach)
}

// Returns one of three circles that touch each other, and no longer run the same way around. A
// speck between two large circles can do that with hardly any change in its gaps or angles.
//
// The triangles are found from the edges, and not from the neighbors in the goals. A packing that a
// caller built may have no goals, and in a failed attempt, neighbors may not touch.
fn find_folded(before: [Circle], after: [Circle], edges: [(Int, Int)]) -> Int? {
  var counts = List.filled(after.size, 0)
  for (a, b) in edges {
    counts[a] += 1
    counts[b] += 1
  }

  // Each edge leads to its busier corner, so that a long fan isn't gone through once for each
  // circle.
  var onward = List.filled(after.size, List<Int>())
  for (a, b) in edges {
    if (counts[a], a) < (counts[b], b) { onward[a].push(b) } else { onward[b].push(a) }
  }

  for a, neighbors in onward {
    for b in neighbors {
      for c in onward[b] {
        if neighbors.has(c) and way_around(before, a, b, c) != way_around(after, a, b, c) {
          return a
        }
      }
    }
  }

  none
}

// Three centers in a line run neither way.
fn way_around(circles: [Circle], a: Int, b: Int, c: Int) -> (Bool, Bool) {
  (
    is_counterclockwise(circles[a], circles[b], circles[c]),
    is_counterclockwise(circles[a], circles[c], circles[b]),
  )
}

// Returns one of two circles that overlap, if no two did before.
fn find_new_overlap(before: [Circle], after: [Circle], tolerance: F64) -> Int? {
  (first, _) = try find_overlap(after, tolerance)
  if find_overlap(before, tolerance) is none { first } else { none }
}

// Returns a corner whose angle error was within the tolerance, and no longer is.
fn find_missed_angle(before: [F64], after: [F64], tolerance: F64) -> Int? {
  claim (result is none) == keeps_errors(before, after, tolerance)

  for corner, error in after {
    was_met = before.get(corner) is some(earlier) and earlier.abs() <= tolerance
    if was_met and not (error.abs() <= tolerance) { return corner }
  }

  none
}

// Returns a boundary corner whose neighbors have come to make a full turn. One fit can't use up the
// margin that packing leaves, but several can.
fn find_full_turn(before: [Circle], after: [Circle], goals: [Goal]) -> Int? {
  claim if result is none { keeps_fans_open(before, after, goals) }

  for corner, goal in goals {
    was_open = goal.aim is not :closed and swept_angle(before, corner, goal.neighbors) < tau
    if was_open and not (swept_angle(after, corner, goal.neighbors) < tau) { return corner }
  }

  none
}

// The rest is how claims state what a fit keeps.

// Says that each error which was within the tolerance still is.
pub spec fn keeps_errors(before: [F64], after: [F64], tolerance: F64) -> Bool {
  every corner, error in after {
    if before.get(corner) is some(earlier) and earlier.abs() <= tolerance {
      error.abs() <= tolerance
    }
  }
}

// Says that neighbors which went less than once around a boundary circle still do.
pub spec fn keeps_fans_open(before: [Circle], after: [Circle], goals: [Goal]) -> Bool {
  every corner, goal in goals {
    if goal.aim is not :closed and swept_angle(before, corner, goal.neighbors) < tau {
      swept_angle(after, corner, goal.neighbors) < tau
    }
  }
}
