// Finds boundary angles that no radii can give, though each would be possible alone.
//
// A triangle's angles add up to pi. So a group of corners has less than pi for each triangle that
// touches the group, and more than pi for each that lies wholly in it. If its targets ask
// otherwise, adjusting makes the group's circles shrink or grow without end. So the groups to try
// are the few smallest circles and the few largest. What's found is impossible whatever the radii
// were.
//
// A limit counts as the angle of a circle that has grown, but it can only be too narrow.

import math { pi }
import ./boundary { Boundary, BoundaryError, Condition, blames_given_angles, have_angles_or_limits }
import ./pattern { Pattern }
import ./total { Total }

// Angles this near their limit, as a share of it, count as being at it. A designer's pi is rounded.
const rounding = 1e-12

type Limit = upper | lower

pub fn check_angles(pattern: Pattern, boundary: Boundary, radii: [F64]) fails BoundaryError {
  claim if fails BoundaryError(error) { blames_given_angles(boundary, error) }

  if not boundary.any((_, condition) => can_be_impossible(condition)) { return }

  var free = List<Int>()
  for corner in 0..pattern.corner_count {
    match boundary.get(corner) {
      none | some(:angle(_)) => free.push(corner)
      some(:at_least(least, _)) => if radii[corner] > least { free.push(corner) }
      some(:radius(_)) => {}
    }
  }

  free.sort_by(corner => radii[corner])
  can_shrink = free.filter(corner => boundary.get(corner) is not some(:at_least(_, _)))
  wide = first_group_beyond(:upper, pattern, boundary, can_shrink)
  narrow = first_group_beyond(:lower, pattern, boundary, free.reversed())

  // Both can describe one fault, from its two sides, and then the shorter list is the more useful.
  if narrow is some(corners) and corners.size < (wide?.size else Int.max_value()) {
    fail :angles_too_narrow(corners)
  }

  if wide is some(corners) { fail :angles_too_wide(corners) }
}

// A convex outline is always possible, so limits that allow one are too.
fn can_be_impossible(condition: Condition) -> Bool {
  match condition {
    :radius(_) => false
    :angle(_) => true
    :at_least(_, limit) => limit < pi
  }
}

// Adds corners to a group in the given order, and returns those on the boundary as soon as the
// group's angles reach the limit.
fn first_group_beyond(
  limit: Limit,
  pattern: Pattern,
  boundary: Boundary,
  order: [Int],
) -> List<Int>? {
  claim if result is some(corners) {
    have_angles_or_limits(boundary, corners) and every corner in corners { order.has(corner) }
  }

  var is_member = List.filled(pattern.corner_count, false), with_angles = List<Int>()
  var asked = Total(), half_turns = 0

  // All of the corners together are always exactly at both limits.
  for corner in order.first_items(pattern.corner_count - 1) {
    is_member[corner] = true
    half_turns += triangles_gained(limit, pattern, is_member, corner)
    if boundary.get(corner) is some(:angle(angle) | :at_least(_, angle)) {
      asked.add(angle)
      with_angles.push(corner)
    } else {
      half_turns -= 2  // An inner corner takes a full turn.
    }

    is_beyond = match limit {
      :upper => asked.value >= pi * F64(half_turns) * (1.0 - rounding)
      :lower => asked.value <= pi * F64(half_turns) * (1.0 + rounding)
    }

    if is_beyond { return with_angles.sorted() }
  }

  none
}

// Counts the triangles that touch the group, or for the lower limit lie wholly in it, only because
// this corner has joined.
fn triangles_gained(limit: Limit, pattern: Pattern, is_member: [Bool], corner: Int) -> Int {
  neighbors = pattern.neighbors(corner)
  var count = 0
  for at in 0..pattern.triangle_count_at(corner) {
    (first, second) = (is_member[neighbors[at]], is_member[neighbors[(at + 1) % neighbors.size]])
    is_gained = match limit {
      :upper => not first and not second
      :lower => first and second
    }

    if is_gained { count += 1 }
  }

  count
}
