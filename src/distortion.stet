// Compares circles before and after they're scaled and moved. Floats are coarser away from the
// origin, so that can round small circles out of their places.

import ./extent { find_overlap }
import ./inspection { gap, is_in_range }
import ./layout { Circle }

// Returns a corner where the circles have lost something that they had before. So a failed attempt
// isn't held to what it had already missed.
pub fn find(before: [Circle], after: [Circle], edges: [(Int, Int)], tolerance: F64) -> Int? {
  if after.find_where(circle => not is_in_range(circle)) is some(corner) { return corner }

  touching = edges.filter(((a, b)) => gap(before[a], before[b]).abs() <= tolerance)
  for (a, b) in touching {
    if not (gap(after[a], after[b]).abs() <= tolerance) { return a }
  }

  (first, _) = try find_overlap(after, tolerance)
  if find_overlap(before, tolerance) is none { first } else { none }
}
