// What the designer asks of the circles on the boundary.

import math { pi, tau }
import ./pattern { Pattern }

// An angle is in radians, and is measured inside the patch, at the circle's center, between its two
// neighbors on the boundary. So pi makes a straight side.
//
// With `at_least`, a circle has that radius, unless it has to grow to keep its angle to the limit.
pub type Condition = radius(F64) | angle(F64) | at_least(radius: F64, limit: F64)

// This keeps rounding from deciding an angle that's exactly a full turn. No fit may change an angle
// by this much, so that one fit can't use it up.
pub const turn_margin = 1e-6

// Every angle on the boundary has to be under this, so that a circle's last neighbors don't lie
// among its first.
pub const angle_limit = tau - turn_margin

// A condition for each corner on the boundary, and for no other.
pub type Boundary = Map<Int, Condition>

pub type BoundaryError =
  | missing_condition(corner: Int)
  | not_on_boundary(corner: Int)
  | bad_radius(corner: Int)
  | bad_angle(corner: Int)
  | bad_limit(corner: Int)
  | outline_open(excess: F64)
  | angles_too_wide(corners: List<Int>)
  | angles_too_narrow(corners: List<Int>)

BoundaryError is Shown {
  fn text(self) -> Text {
    match self {
      :missing_condition(corner) => "boundary corner {corner} has no condition"
      :not_on_boundary(corner) => "corner {corner} has a condition, but isn't on the boundary"
      :bad_radius(corner) => "the radius at corner {corner} isn't positive and finite"
      :bad_angle(corner) => "the angle at corner {corner} has to be over 0, under pi for each of its triangles, and short of a full turn by more than a millionth of a radian"
      :bad_limit(corner) => "the limit at corner {corner} has to be over 0, and short of a full turn by more than a millionth of a radian"
      :outline_open(excess) => "the angles add up to {excess.abs()} radians too {if excess > 0.0 { "much" } else { "little" }} to close the outline"
      :angles_too_wide(corners) =>
        "no radii can make the angles at corners {corners} that wide together"
      :angles_too_narrow(corners) =>
        "no radii can make the angles at corners {corners} that narrow together"
    }
  }
}

// Says that an angle is short of a full turn by more than a millionth of a radian.
pub spec fn is_short_of_a_turn(angle: F64) -> Bool { angle < tau - 1e-6 }

// Says that the corners on the boundary, and no others, each have a condition that's in range.
pub spec fn fits(pattern: Pattern, boundary: Boundary) -> Bool {
  (every corner in pattern.boundary { boundary.has(corner) })
    and every corner, condition in boundary {
      0 <= corner < pattern.corner_count
        and pattern.boundary.has(corner)
        and is_in_range(pattern, corner, condition)
    }
}

spec fn is_in_range(pattern: Pattern, corner: Int, condition: Condition) -> Bool {
  not has_bad_radius(condition)
    and not has_bad_angle(pattern, corner, condition)
    and not has_bad_limit(condition)
}

spec fn has_bad_radius(condition: Condition) -> Bool {
  match condition {
    :radius(radius) | :at_least(radius, _) => not (radius > 0.0 and radius.is_finite())
    :angle(_) => false
  }
}

spec fn has_bad_angle(pattern: Pattern, corner: Int, condition: Condition) -> Bool {
  condition is :angle(angle)
    and not (0 <= corner < pattern.corner_count
      and 0.0 < angle < pi * F64(pattern.triangle_count_at(corner))
      and is_short_of_a_turn(angle))
}

spec fn has_bad_limit(condition: Condition) -> Bool {
  condition is :at_least(_, limit) and not (limit > 0.0 and is_short_of_a_turn(limit))
}

// Says that the corner which the error names has that fault. Of angles that are only wrong
// together, it says that each condition is right by itself, and that nothing but angles and limits
// is blamed.
pub spec fn is_at_fault(pattern: Pattern, boundary: Boundary, error: BoundaryError) -> Bool {
  match error {
    :missing_condition(corner) => pattern.boundary.has(corner) and not boundary.has(corner)
    :not_on_boundary(corner) => boundary.has(corner) and not pattern.boundary.has(corner)
    :bad_radius(corner) => boundary.get(corner) is some(condition) and has_bad_radius(condition)
    :bad_angle(corner) =>
      boundary.get(corner) is some(condition) and has_bad_angle(pattern, corner, condition)
    :bad_limit(corner) => boundary.get(corner) is some(condition) and has_bad_limit(condition)
    :outline_open(_) => fits(pattern, boundary)
      and every _, condition in boundary { condition is :angle(_) }
    :angles_too_wide(_) | :angles_too_narrow(_) =>
      fits(pattern, boundary) and blames_given_angles(boundary, error)
  }
}

// Says that the boundary has angles or limits, and that the error names a group of them. A limit is
// never blamed for being too wide.
pub spec fn blames_given_angles(boundary: Boundary, error: BoundaryError) -> Bool {
  (any _, condition in boundary { condition is not :radius(_) }) and match error {
    :angles_too_wide(corners) => have_angles(boundary, corners)
    :angles_too_narrow(corners) => have_angles_or_limits(boundary, corners)
    else => false
  }
}

pub spec fn have_angles(boundary: Boundary, corners: [Int]) -> Bool {
  every corner in corners { boundary.get(corner) is some(:angle(_)) }
}

pub spec fn have_angles_or_limits(boundary: Boundary, corners: [Int]) -> Bool {
  every corner in corners { boundary.get(corner) is some(:angle(_) | :at_least(_, _)) }
}

// Says that each plain radius is just as it was given.
pub spec fn keeps_given(boundary: Boundary, radii: [F64]) -> Bool {
  every corner, condition in boundary {
    if condition is :radius(given) { 0 <= corner < radii.size and identical(radii[corner], given) }
  }
}

// Says that no circle is under its least radius.
pub spec fn keeps_least(boundary: Boundary, radii: [F64]) -> Bool {
  every corner, condition in boundary {
    if condition is :at_least(least, _) { 0 <= corner < radii.size and radii[corner] >= least }
  }
}

// Gives every corner on the boundary the same radius.
pub fn equal_radii(pattern: Pattern, radius: F64) -> Boundary {
  Map.of(pattern.boundary, corner => (corner, Condition.radius(radius)))
}

// Gives every corner on the boundary the same least radius, and the same limit on its angle.
pub fn least_radii(pattern: Pattern, radius: F64, limit: F64) -> Boundary {
  Map.of(pattern.boundary, corner => (corner, Condition.at_least(radius, limit)))
}

// Says that each limit which is wider than `widest` has become that, and that nothing else changed.
pub spec fn is_lowered(lowered: Boundary, given: Boundary, widest: F64) -> Bool {
  (every corner, _ in lowered { given.has(corner) }) and every corner, condition in given {
    if condition is :at_least(least, limit) and limit > widest {
      identical(lowered.get(corner), some(Condition.at_least(least, widest)))
    } else {
      identical(lowered.get(corner), some(condition))
    }
  }
}

// Lowers every limit that's wider than `widest` to it. Returns none if there's no such limit.
pub fn lower_limits(boundary: Boundary, widest: F64) -> Boundary? {
  claim if result is some(lowered) { is_lowered(lowered, boundary, widest) }
  claim if result is none { is_lowered(boundary, boundary, widest) }

  if not boundary.any((_, condition) => condition is :at_least(_, limit) and limit > widest) {
    return none
  }

  var lowered = copy boundary
  for _, edit condition in lowered {
    if condition is :at_least(least, limit) and limit > widest {
      condition = :at_least(least, widest)
    }
  }

  lowered
}

// Angles alone decide a packing's shape, but not its size.
pub fn has_only_angles(boundary: Boundary) -> Bool {
  boundary.all((_, condition) => condition is :angle(_))
}

pub fn check_boundary(pattern: Pattern, boundary: Boundary, tolerance: F64) fails BoundaryError {
  claim if succeeds { fits(pattern, boundary) }
  claim if fails BoundaryError(error) { is_at_fault(pattern, boundary, error) }

  check_conditions(pattern, boundary)
  excess = excess_angle(boundary) else return
  if has_only_angles(boundary) {
    if excess.abs() > tolerance { fail :outline_open(excess) }
  } else if excess < -tolerance {
    fail :angles_too_narrow(pattern.boundary.sorted())
  }
}

// Checks each corner's condition by itself.
pub fn check_conditions(pattern: Pattern, boundary: Boundary) fails BoundaryError {
  claim succeeds == fits(pattern, boundary)
  claim if fails BoundaryError(error) { is_at_fault(pattern, boundary, error) }

  for corner, condition in boundary {
    if not (0 <= corner < pattern.corner_count) or pattern.is_inner(corner) {
      fail :not_on_boundary(corner)
    }

    match condition {
      :radius(radius) => if not (0.0 < radius < F64.infinity()) { fail :bad_radius(corner) }
      :angle(angle) => {
        widest = pi * F64(pattern.triangle_count_at(corner))
        if not (0.0 < angle < widest and angle < angle_limit) { fail :bad_angle(corner) }
      }
      :at_least(radius, limit) => {
        if not (0.0 < radius < F64.infinity()) { fail :bad_radius(corner) }
        if not (0.0 < limit < angle_limit) { fail :bad_limit(corner) }
      }
    }
  }

  for corner in pattern.boundary {
    if not boundary.has(corner) { fail :missing_condition(corner) }
  }
}

// How far the angles and limits add up to more than closes the outline. It's none if some corner
// has a plain radius, since that one can take up the difference.
//
// A walk around a closed outline makes one full turn. The sum is exact, since a great many turns to
// the left can come before those to the right that cancel them.
pub fn excess_angle(boundary: Boundary) -> F64? {
  var turned = math.ExactSum()
  for _, condition in boundary {
    match condition {
      :radius(_) => return none
      :angle(angle) | :at_least(_, angle) => turned.add(pi - angle)
    }
  }

  tau - turned.value()
}
