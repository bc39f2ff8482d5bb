// Adjusts the radii until each circle's neighbors close around it.

import math
import ./boundary {
  Boundary, BoundaryError, blames_given_angles, fits, has_only_angles, keeps_given, keeps_least,
}
import ./growth { Growth }
import ./newton { Descent }
import ./obstruction { check_angles }
import ./pattern { Pattern }
import ./targets { Closing, first_targets, holds_given }

pub data Settled { radii: List<F64>, rounds: Int }

// Returns the radii once they stop improving, or after `max_rounds`. The caller has to judge them.
//
// It doesn't stop at the tolerance, because the layout adds up the errors of many corners.
pub fn settle(pattern: Pattern, boundary: Boundary, max_rounds: Size, tolerance: F64) -> Settled
    fails BoundaryError {
  proved require fits(pattern, boundary)

  claim if succeeds {
    keeps_given(boundary, result.radii) and keeps_least(boundary, result.radii)
  }

  claim if fails BoundaryError(error) { blames_given_angles(boundary, error) }

  closing = Closing(boundary)
  var growing = Growth(pattern, boundary, closing, tolerance), rounds = 0
  var descent =
    Descent(pattern, first_radii(pattern, boundary), first_targets(pattern, boundary, closing))
  while rounds < max_rounds {
    // A given radius has no target, so no step changes it.
    invariant keeps_given(boundary, descent.radii) and holds_given(boundary, descent.targets)
    invariant keeps_least(boundary, descent.radii)

    is_settled = descent.is_settled()
    margin = growing.doubt(descent.errors, is_settled)
    if growing.let_go(pattern, boundary, descent.radii, margin, is_settled, edit descent.targets) {
      growing.skip_ahead_if_slow(pattern, boundary, edit descent.radii, edit descent.targets)
      descent.restart(pattern)
    } else if is_settled {
      if not growing.take_back(pattern, boundary, edit descent.radii, edit descent.targets) {
        break
      }

      descent.restart(pattern)
    }

    if not descent.step(pattern) { continue }

    rounds += 1
    if growing.hold(boundary, edit descent.radii, edit descent.targets) { descent.restart(pattern) }
    check_angles(pattern, boundary, descent.radii)
  }

  // The rounds may have run out just as the radii settled.
  _ = growing.take_back(pattern, boundary, edit descent.radii, edit descent.targets)
  Settled { radii: at_final_size(pattern, boundary, descent.radii), rounds }
}

// Angles alone leave the size open, so the outline through their centers is made 1 long.
fn at_final_size(pattern: Pattern, boundary: Boundary, take radii: List<F64>) -> List<F64> {
  if not has_only_angles(boundary) { return radii }

  length = 2.0 * math.sum_of(pattern.boundary, corner => radii[corner])
  radii.map(radius => radius / length)
}

// Free circles start at the geometric mean of the given radii.
fn first_radii(pattern: Pattern, boundary: Boundary) -> List<F64> {
  given = pattern.boundary.filter_map(corner => given_radius(boundary, corner))
  mean = if given.is_empty() {
    1.0
  } else {
    (math.sum_of(given, radius => radius.ln()) / F64(given.size)).exp()
  }

  List.filled_by(pattern.corner_count, corner => given_radius(boundary, corner) else mean)
}

fn given_radius(boundary: Boundary, corner: Int) -> F64? {
  if boundary.get(corner) is some(:radius(radius) | :at_least(radius, _)) { radius } else { none }
}
