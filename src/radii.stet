// Adjusts the radii until each circle's neighbors close around it.
//
// Every round adjusts all of the free radii together, by a step of Newton's method on their
// logarithms. The angles' errors are the slope of a convex function of those (Colin de Verdière,
// 1991), so there's at most one answer, and going downhill leads to it from any start.

import math
import ./boundary {
  Boundary, BoundaryError, blames_given_angles, fits, has_only_angles, keeps_given, keeps_least,
}
import ./growth { Growth }
import ./newton { newton_matrix, target_errors }
import ./obstruction { check_angles }
import ./pattern { Pattern }
import ./targets { Closing, first_targets, holds_given }

// A step that still doesn't help after this many halvings is lost in rounding.
const max_halvings = 20

// A typical error below this should collapse in one round, so if it doesn't, it's only rounding.
const nearly_settled = 1e-11

// About the error that rounding leaves in one corner's angle.
const rounding = 2e-16

pub data Settled { radii: List<F64>, rounds: Int }

// Radii, and how far they make each corner's angle exceed its target.
type Trial { radii: List<F64>, errors: List<F64>, typical_error: F64 }

// Returns the radii once they stop improving, or after `max_rounds`. The caller has to judge them.
//
// It doesn't stop at the tolerance, because the layout adds up the errors of many corners.
pub fn settle(pattern: Pattern, boundary: Boundary, max_rounds: Size, tolerance: F64) -> Settled
    fails BoundaryError {
  proved require fits(pattern, boundary)

  claim if succeeds {
    keeps_given(boundary, result.radii) and keeps_least(boundary, result.radii)
  }

  claim if fails BoundaryError(error) { blames_given_angles(boundary, error) }

  closing = Closing(boundary)
  var targets = first_targets(pattern, boundary, closing)
  var growing = Growth(pattern, boundary, closing, tolerance)
  var trial = measure(pattern, targets, first_radii(pattern, boundary))
  var least_error = trial.typical_error, rounds = 0, is_stalled = false
  while rounds < max_rounds {
    // A given radius has no target, so no step changes it.
    invariant keeps_given(boundary, trial.radii) and trial.radii.size == pattern.corner_count
    invariant holds_given(boundary, targets) and targets.size == pattern.corner_count
    invariant keeps_least(boundary, trial.radii)

    is_settled = is_stalled or not (trial.typical_error > rounding)
    margin = growing.doubt(trial.errors, is_settled)
    if growing.let_go(pattern, boundary, trial.radii, margin, is_settled, edit targets) {
      growing.skip_ahead_if_slow(pattern, boundary, edit trial.radii, edit targets)
      trial = measure(pattern, targets, trial.radii)
      least_error = trial.typical_error
    } else if is_settled {
      if not growing.take_back(pattern, boundary, edit trial.radii, edit targets) { break }

      trial = measure(pattern, targets, trial.radii)
      least_error = trial.typical_error
    }

    prove holds_given(boundary, targets) and keeps_given(boundary, trial.radii)
    prove targets.size == pattern.corner_count
    step = newton_step(pattern, targets, trial)
    trial = go_downhill(pattern, targets, trial, step, least_error) else {
      is_stalled = true
      continue
    }

    prove keeps_given(boundary, trial.radii) and trial.radii.size == pattern.corner_count
    rounds += 1
    is_stalled = least_error / 2.0 < trial.typical_error < nearly_settled
    least_error = min(least_error, trial.typical_error)
    if growing.hold(boundary, edit trial.radii, edit targets) {
      trial = measure(pattern, targets, trial.radii)
      (least_error, is_stalled) = (trial.typical_error, false)
    }

    check_angles(pattern, boundary, trial.radii)
  }

  // The rounds may have run out just as the radii settled.
  _ = growing.take_back(pattern, boundary, edit trial.radii, edit targets)
  Settled { radii: at_final_size(pattern, boundary, trial.radii), rounds }
}

// Angles alone leave the size open, so the outline through their centers is made 1 long.
fn at_final_size(pattern: Pattern, boundary: Boundary, take radii: List<F64>) -> List<F64> {
  if not has_only_angles(boundary) { return radii }

  length = 2.0 * math.sum_of(pattern.boundary, corner => radii[corner])
  radii.map(radius => radius / length)
}

// Free circles start at the geometric mean of the given radii.
fn first_radii(pattern: Pattern, boundary: Boundary) -> List<F64> {
  given = pattern.boundary.filter_map(corner => given_radius(boundary, corner))
  mean = if given.is_empty() {
    1.0
  } else {
    (math.sum_of(given, radius => radius.ln()) / F64(given.size)).exp()
  }

  List.filled_by(pattern.corner_count, corner => given_radius(boundary, corner) else mean)
}

fn given_radius(boundary: Boundary, corner: Int) -> F64? {
  if boundary.get(corner) is some(:radius(radius) | :at_least(radius, _)) { radius } else { none }
}

fn measure(pattern: Pattern, targets: [F64?], take radii: List<F64>) -> Trial {
  errors = target_errors(pattern, targets, radii)
  typical_error = (math.dot(errors, errors) / F64(errors.size)).sqrt()
  Trial { radii, errors, typical_error }
}

// Returns how much to add to each radius's logarithm, which is exactly 0 for a given radius.
fn newton_step(pattern: Pattern, targets: [F64?], trial: Trial) -> List<F64> {
  claim result.size == targets.size

  // A rough step will do while the radii are far off, and again when little but rounding is left.
  error = trial.typical_error
  matrix = newton_matrix(pattern, targets, trial.radii, trial.errors)
  matrix.solve(trial.errors, min(0.1, max(error, 0.1 * rounding / error)))
}

// Takes as much of the step as helps. It helps if the convex function is still falling where it
// ends, or if it halves the least error so far.
fn go_downhill(
  pattern: Pattern,
  targets: [F64?],
  from: Trial,
  step: [F64],
  least_error: F64,
) -> Trial? {
  claim if result is some(next) {
    next.radii.size == step.size and every corner, radius in next.radii {
      if targets.get(corner) is some(none) { identical(from.radii.get(corner), some(radius)) }
    }
  }

  var share = 1.0
  for _ in 0..=max_halvings {
    radii = List.filled_by(step.size, corner => {
      radius = from.radii[corner]
      if targets[corner] is none { radius } else { radius * (share * step[corner]).exp() }
    })

    trial = measure(pattern, targets, radii)
    if math.dot(trial.errors, step) > 0.0 or trial.typical_error < least_error / 2.0 {
      return trial
    }

    share /= 2.0
  }

  none
}
