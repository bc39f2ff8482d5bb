// The terms that the claims in circles.stet use. None of this runs.

part of circles

// Says that no angle is over its limit, and that a circle which has grown isn't under it either.
pub spec fn keeps_limits(
  circles: [Circle],
  pattern: Pattern,
  boundary: Boundary,
  tolerance: F64,
) -> Bool {
  every corner, condition in boundary {
    if condition is :at_least(least, limit) {
      0 <= corner < pattern.corner_count
        and circles.get(corner) is some(circle)
        and measures.swept_angle(circles, corner, pattern.neighbors(corner)) - limit <= tolerance
        and (circle.radius == least
          or measures.swept_angle(circles, corner, pattern.neighbors(corner)) - limit >= -tolerance)
    }
  }
}

// Says that a packing has a circle for each corner, with its plain radius or at least its least
// one, and one contact for each edge, that its gaps and angle errors are those of its circles, and
// that its goals are the boundary's.
pub spec fn is_true_report(packing: Packing, pattern: Pattern, boundary: Boundary) -> Bool {
  circles = packing.circles
  circles.size == pattern.corner_count
    and boundaries.keeps_given(boundary, circles.map(circle => circle.radius))
    and boundaries.keeps_least(boundary, circles.map(circle => circle.radius))
    and patterns.are_edges_of(
      packing.contacts.map(contact => (contact.first, contact.second)),
      pattern.triangles,
    )
    and (every contact in packing.contacts {
      circles.get(contact.first) is some(a)
        and circles.get(contact.second) is some(b)
        and identical(contact.gap, measures.true_gap(a, b))
    })
    and goals.are_true_angle_errors(pattern, boundary, circles, packing.angle_errors)
    and goals.are_goals_of(packing.goals, pattern, boundary, circles)
}

// Says that the attempt is a true report for this boundary, and really has the flaw.
pub spec fn is_true_refusal(
  refused: NotPacked,
  pattern: Pattern,
  boundary: Boundary,
  tolerance: F64,
) -> Bool {
  NotPacked { flaw, attempt, .. } = refused
  is_true_report(attempt, pattern, boundary)
    and flaws.has_flaw(pattern, attempt.circles, attempt.angle_errors, tolerance, flaw)
}

// Says that this is the size of the largest error, where one that isn't a number counts as that.
pub spec fn is_worst(worst: F64, errors: [F64]) -> Bool {
  if errors.any(error => error.is_nan()) { return worst.is_nan() }
  errors.all(error => error.abs() <= worst)
    and (worst == 0.0 or errors.any(error => error.abs() == worst))
}

// Says that the circles are scaled by the factor and moved, that each gap and angle error is that
// of the new circles, and that nothing else has changed.
pub spec fn is_scaled_copy(fitted: Fitted, original: Packing) -> Bool {
  Fitted { packing, factor } = fitted
  fitting.is_scaled(packing.circles, original.circles, factor)
    and identical(packing.goals, original.goals)
    and goals.are_errors_from(original.goals, packing.circles, packing.angle_errors)
    and packing.rounds == original.rounds
    and packing.contacts.size == original.contacts.size
    and every at, contact in packing.contacts {
      contact.first == original.contacts[at].first
        and contact.second == original.contacts[at].second
        and packing.circles.get(contact.first) is some(a)
        and packing.circles.get(contact.second) is some(b)
        and identical(contact.gap, measures.true_gap(a, b))
    }
}

// Shows that small errors mean that the centers meet the boundary. The errors are stated corner by
// corner, and the promises condition by condition, so this looks up each condition's error.
proof fn small_errors_meet_conditions(
  packing: Packing,
  pattern: Pattern,
  boundary: Boundary,
  tolerance: F64,
) {
  require boundaries.fits(pattern, boundary), 0.0 < tolerance
  require goals.are_true_angle_errors(pattern, boundary, packing.circles, packing.angle_errors)
  require every error in packing.angle_errors { error.abs() <= tolerance }

  claim every corner, condition in boundary {
    if condition is :angle(given) {
      (measures.swept_angle(packing.circles, corner, pattern.neighbors(corner)) - given).abs()
        <= tolerance
    }
  }

  claim keeps_limits(packing.circles, pattern, boundary, tolerance)
}
