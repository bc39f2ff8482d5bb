// Adjusts the radii until each circle's neighbors close around it.
//
// A round does four things:
// 1. It lets go of the circles that have to grow from their least radii (growth.stet).
// 2. It moves every free radius by one step of Newton's method (newton.stet).
// 3. It holds again any circle that the step took down to its least radius.
// 4. It looks for a group of angles that no radii can meet (obstruction.stet).
//
// Once the radii have settled, growth that rounding could explain is taken back. If there was any,
// the other radii settle again.

import math
import ./boundary {
  Boundary, BoundaryError, blames_given_angles, fits, has_only_angles, keeps_given, keeps_least,
}
import ./growth { Growth, Strictness }
import ./newton { Descent }
import ./obstruction { check_angles }
import ./pattern { Pattern }
import ./targets { Closing, first_targets, is_allowed }

pub data Settled { radii: List<F64>, rounds: Int }

// What one round passes on to the next.
type Search { descent: Descent, growth: Growth, max_rounds: Size, rounds: Int = 0 }

// Returns the radii once they stop improving, or after `max_rounds`. The caller has to judge them.
//
// It doesn't stop at the tolerance, because the layout adds up the errors of many corners.
pub fn settle(pattern: Pattern, boundary: Boundary, max_rounds: Size, tolerance: F64) -> Settled
    fails BoundaryError {
  proved require fits(pattern, boundary)

  claim if succeeds {
    keeps_given(boundary, result.radii) and keeps_least(boundary, result.radii)
  }

  claim if fails BoundaryError(error) { blames_given_angles(boundary, error) }

  closing = Closing(boundary)
  targets = first_targets(pattern, boundary, closing)
  var search = Search {
    descent: Descent(pattern, first_radii(pattern, boundary), targets),
    growth: Growth(pattern, boundary, closing, tolerance),
    max_rounds,
  }

  search.run(pattern, boundary, :strict)

  // This is done even if the rounds ran out, since that may be just as the radii settled.
  if search.growth.take_back(pattern, boundary, edit search.descent)
      and search.rounds < max_rounds {
    // The other radii adjust first, before any circle is judged by its angle again.
    search.adjust(pattern, boundary)
    search.run(pattern, boundary, :lenient)
  }

  Settled {
    radii: at_final_size(pattern, boundary, take search.descent.radii),
    rounds: search.rounds,
  }
}

// Takes rounds until the radii have settled with no circle left to let go, or the rounds run out.
fn Search.run(edit self, pattern: Pattern, boundary: Boundary, strictness: Strictness)
    fails BoundaryError {
  proved require fits(pattern, boundary), is_allowed(boundary, @descent)

  claim is_allowed(boundary, @descent)
  claim if fails BoundaryError(error) { blames_given_angles(boundary, error) }

  while @rounds < @max_rounds {
    has_let_go = @growth.let_go(pattern, boundary, strictness, edit @descent)
    if not has_let_go and @descent.is_settled() { return }

    @adjust(pattern, boundary)
  }
}

// Does the rest of a round, after the letting go. It isn't counted if no step helps.
fn Search.adjust(edit self, pattern: Pattern, boundary: Boundary) fails BoundaryError {
  proved require fits(pattern, boundary), is_allowed(boundary, @descent)

  claim is_allowed(boundary, @descent)
  claim if fails BoundaryError(error) { blames_given_angles(boundary, error) }

  if not @descent.step(pattern) { return }

  @rounds += 1
  _ = @growth.hold(pattern, boundary, edit @descent)
  check_angles(pattern, boundary, @descent.radii)
}

// Angles alone leave the size open, so the outline through their centers is made 1 long.
fn at_final_size(pattern: Pattern, boundary: Boundary, take radii: List<F64>) -> List<F64> {
  if not has_only_angles(boundary) { return radii }

  length = 2.0 * math.sum_of(pattern.boundary, corner => radii[corner])
  radii.map(radius => radius / length)
}

// Free circles start at the geometric mean of the given radii.
fn first_radii(pattern: Pattern, boundary: Boundary) -> List<F64> {
  given = pattern.boundary.filter_map(corner => given_radius(boundary, corner))
  mean = if given.is_empty() {
    1.0
  } else {
    (math.sum_of(given, radius => radius.ln()) / F64(given.size)).exp()
  }

  List.filled_by(pattern.corner_count, corner => given_radius(boundary, corner) else mean)
}

fn given_radius(boundary: Boundary, corner: Int) -> F64? {
  if boundary.get(corner) is some(:radius(radius) | :at_least(radius, _)) { radius } else { none }
}
