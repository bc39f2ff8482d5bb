// Decides which of the circles with a least radius have to grow.
//
// Each starts out held at its least radius, with no target. Once it's let go, its limit is its
// target, like any given angle. Growing only widens the other corners' angles, so a circle that's
// over its limit while the rest are settled has to grow whatever else does. Letting go of just
// those leads up to the smallest radii from below.

import math
import ./boundary { Boundary, excess_angle }
import ./pattern { Pattern }
import ./radii { angle_sum }

// An angle that's over its limit by no more than this is only over by rounding.
const rounding = 1e-12

// The corners whose circles may grow, in order along the boundary, each with the limit to aim for.
// If the limits fall just short of closing the outline, they share the difference.
pub fn limits(pattern: Pattern, boundary: Boundary) -> List<(Int, F64)> {
  given = pattern.boundary.filter_map(corner => {
    if boundary[corner] is :at_least(_, limit) { (corner, limit) } else { none }
  })

  shortfall = if excess_angle(boundary) is some(excess) { max(-excess, 0.0) } else { 0.0 }
  given.map(((corner, limit)) => (corner, limit + shortfall / F64(given.size)))
}

// How far a held circle's angle has to be over its limit to stay over once these errors are gone.
// Adjusting only passes angle from corner to corner, so it can't lose more than the others lack.
pub fn doubt(errors: [F64]) -> F64 { rounding + math.sum_of(errors, error => max(-error, 0.0)) }

// Lets go of the held circles that are over their limits by more than `doubt`. Says if any were.
pub fn let_go(
  pattern: Pattern,
  limits: [(Int, F64)],
  radii: [F64],
  doubt: F64,
  edit targets: [F64?],
) -> Bool {
  var held_count = pattern.boundary.count(corner => targets[corner] is none), has_changed = false
  for (corner, limit) in limits {
    // With none held, nothing would fix the size. The last one can only be over by rounding.
    if held_count == 1 { break }

    if targets[corner] is none and angle_sum(pattern, radii, corner) - limit > doubt {
      targets[corner] = limit
      held_count -= 1
      has_changed = true
    }
  }

  has_changed
}

// Holds again the circles that a round took down to their least radii. Says if any were.
pub fn hold(boundary: Boundary, edit radii: [F64], edit targets: [F64?]) -> Bool {
  var has_changed = false
  for corner, condition in boundary {
    :at_least(least, _) = condition else continue
    if targets[corner] is not none and not (radii[corner] > least) {
      radii[corner] = least
      targets[corner] = none
      has_changed = true
    }
  }

  has_changed
}
