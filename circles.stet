// Turns a pattern of triangles into a packing, with a circle for each corner and a contact for each
// edge.
//
//     pattern = circles.Pattern([[0, 1, 2], [0, 2, 3], [0, 3, 1]])
//     packing = circles.pack(pattern, circles.equal_radii(pattern, 1.0))
//
// This file has the types and the calls. The terms that their claims use are in src/promises.stet.

pub module

part src/promises, src/report, src/tries

import ./src/boundary as boundaries
import ./src/distortion
import ./src/extent
import ./src/fitting
import ./src/flaws
import ./src/goals
import ./src/layout
import ./src/measures
import ./src/pattern as patterns
import ./src/radii
import ./src/subdivision

pub type Triangle = patterns.Triangle
pub type Pattern = patterns.Pattern
pub type PatternError = patterns.PatternError
pub type Condition = boundaries.Condition
pub type Boundary = boundaries.Boundary
pub type BoundaryError = boundaries.BoundaryError
pub type Circle = layout.Circle
pub type Bounds = extent.Bounds
pub type Flaw = flaws.Flaw
pub type Goal = goals.Goal
pub type Aim = goals.Aim
pub type Subdivision = subdivision.Subdivision

pub type Tolerance = F64 where 0.0 < it < F64.infinity()

const default_tolerance = 1e-6

// The limits that packing without overlap tries in turn, in degrees. The last makes a convex
// outline.
const steps = [345.0, 330.0, 315.0, 300.0, 285.0, 270.0, 255.0, 240.0, 225.0, 210.0, 195.0, 180.0]

// Floats may be unable to place circles whose sizes are over this many times apart.
const safe_size_ratio = 1e10

pub data Options {
  // The most that a contact's gap or a corner's angle error may be, in either direction.
  tolerance: Tolerance = default_tolerance,
  // The most times that the radii are adjusted. Most patterns need fewer than 20.
  max_rounds: Size = 500,
}

// Two circles that should touch. `gap` is the space between them, as a share of their radii added
// together, and it's negative if they overlap.
pub data Contact { first: Int, second: Int, gap: F64 }

pub data Packing {
  // One for each corner, by its number.
  circles: List<Circle>,
  // One for each of the pattern's edges.
  contacts: List<Contact>,
  // How far each corner's angle is over its target, in radians. A given angle is measured between
  // the centers, and an inner corner's full turn from the radii. It's 0 where a plain radius was
  // given. A limit counts as a given angle, unless its circle hasn't grown and is under it.
  angle_errors: List<F64>,
  rounds: Int,
  // What each corner's angle error is measured against, so that fitting can measure it again.
  goals: List<Goal> = [],
}

// A packing in which no two circles overlap, and the boundary that `pack` makes it from.
pub data Separated { packing: Packing, boundary: Boundary }

// The circles missed the tolerance, are out of order, or overlap where they mustn't. `attempt` is
// how far they got, with its errors.
pub data NotPacked {
  flaw: Flaw,
  attempt: Packing,
  // Only packing without overlap has this, and only if it tried a lower limit that's possible.
  lowest_try: LowestTry? = none,
}

// How packing went with every wider limit lowered to `step`, which is in radians. `size_ratio` is
// that try's largest radius over its smallest.
pub data LowestTry { step: F64, flaw: Flaw, size_ratio: F64 }

NotPacked is Shown {
  fn text(self) -> Text {
    own = "no packing after {@attempt.rounds.with_noun("round", "rounds")}: {@flaw}"
    if @lowest_try is some(lowest) { "{own}; {lowest}" } else { own }
  }
}

LowestTry is Shown {
  fn text(self) -> Text {
    outcome = "with the limits lowered to {@step.to_degrees().round()} degrees, {@flaw}"
    if @size_ratio > safe_size_ratio {
      "{outcome}, and the sizes may be too far apart for floats"
    } else {
      outcome
    }
  }
}

// A packing in a rectangle's units, and the factor by which its radii and distances were scaled.
pub data Fitted { packing: Packing, factor: F64 }

pub type FitError =
  | bad_rectangle
  | out_of_range
  // At their new size and place, floats round the circles enough to change the shape here.
  | spoiled(corner: Int, attempt: Fitted)

FitError is Shown {
  fn text(self) -> Text {
    match self {
      :bad_rectangle =>
        "the rectangle's sides have to be finite, and its width and height positive and finite"
      :out_of_range =>
        "the circles, or the factor that would fit them, are too large or too small for a float"
      :spoiled(corner, _) => "in that rectangle, floats can't keep the shape around circle {corner}"
    }
  }
}

// Gives every corner on the boundary the same radius.
pub fn equal_radii(pattern: Pattern, radius: F64) -> Boundary {
  boundaries.equal_radii(pattern, radius)
}

// Gives every corner on the boundary the same least radius, and lets its circle grow to keep its
// angle to the limit.
pub fn least_radii(pattern: Pattern, radius: F64, limit: F64) -> Boundary {
  boundaries.least_radii(pattern, radius, limit)
}

// Finds the circles. The smallest is centered on the origin, the boundary's first edge points along
// the x axis, and "counterclockwise" takes y to point up. If the boundary has only angles, its
// outline through the centers is 1 long.
pub fn pack(pattern: Pattern, boundary: Boundary, options: Options = Options {}) -> Packing
    fails BoundaryError | NotPacked {
  // Every corner gets one circle.
  claim if succeeds { result.circles.size == pattern.corner_count }
  claim if succeeds {
    every circle in result.circles { measures.is_real(circle) }
  }

  // Every contact and every angle is within the tolerance.
  claim if succeeds {
    flaws.all_touch(pattern.triangles, result.circles, options.tolerance)
  }

  claim if succeeds {
    result.angle_errors.size == pattern.corner_count
      and every error in result.angle_errors { error.abs() <= options.tolerance }
  }

  // Neighbors are in the given order. They go around an inner circle once, and around a boundary
  // circle less than once.
  claim if succeeds {
    every t in pattern.triangles {
      measures.is_counterclockwise(result.circles[t[0]], result.circles[t[1]], result.circles[t[2]])
    }
  }

  claim if succeeds {
    every corner in 0..pattern.corner_count {
      if pattern.is_inner(corner) {
        measures.turns_around(result.circles, corner, pattern.neighbors(corner)) == 1
      }
    }
  }

  claim if succeeds {
    every corner in pattern.boundary {
      boundaries.is_short_of_a_turn(
        measures.swept_angle(result.circles, corner, pattern.neighbors(corner))
      )
    }
  }

  // Each angle that was given is met by the centers.
  claim if succeeds {
    every corner, condition in boundary {
      if condition is :angle(given) {
        (measures.swept_angle(result.circles, corner, pattern.neighbors(corner)) - given).abs()
          <= options.tolerance
      }
    }
  }

  // Each limit is kept by the centers, and a circle has only grown if its angle is at its limit.
  claim if succeeds {
    keeps_limits(result.circles, pattern, boundary, options.tolerance)
  }

  // Whether it works or not, what comes back is a true report, and so is the flaw.
  claim if succeeds { is_true_report(result, pattern, boundary) }
  claim if fails NotPacked(refused) { is_true_report(refused.attempt, pattern, boundary) }
  claim if fails NotPacked(refused) {
    flaws.has_flaw(
      pattern, refused.attempt.circles, refused.attempt.angle_errors, options.tolerance,
      refused.flaw,
    )
  }

  claim if fails NotPacked(refused) { refused.flaw is not :overlap(_, _) }

  // A boundary is only used if it fits the pattern, and a corner that's blamed is at fault.
  claim fails BoundaryError or boundaries.fits(pattern, boundary)
  claim if fails BoundaryError(error) { boundaries.is_at_fault(pattern, boundary, error) }

  boundaries.check_boundary(pattern, boundary, options.tolerance)
  settled = radii.settle(pattern, boundary, options.max_rounds, options.tolerance)
  packing = report_on(layout.lay_out(pattern, settled.radii), pattern, boundary, settled.rounds)
  found = flaws.find_flaw(pattern, packing.circles, packing.angle_errors, options.tolerance)
  if found is some(flaw) { fail NotPacked { flaw, attempt: packing } }

  proof small_errors_meet_conditions(packing, pattern, boundary, options.tolerance)
  packing
}

// Packs so that no two circles overlap. If the boundary doesn't do that as it is, this lowers its
// limits step by step, which makes the circles in the bays grow. The options apply to each try.
pub fn pack_without_overlap(
  pattern: Pattern,
  boundary: Boundary,
  options: Options = Options {},
) -> Separated fails BoundaryError | NotPacked {
  // No two circles overlap, and they're just what `pack` makes of the boundary that's returned.
  claim if succeeds { extent.are_apart(result.packing.circles, options.tolerance) }
  claim if succeeds {
    identical(result.packing, pack(pattern, result.boundary, options))
  }

  // That boundary is the given one, with no change but for limits that a step has lowered.
  claim if succeeds {
    identical(result.boundary, boundary) or any step in steps {
      boundaries.is_lowered(result.boundary, boundary, step.to_radians())
    }
  }

  // So no circle is under the least radius that was given, and the plain radii are unchanged.
  claim if succeeds {
    boundaries.keeps_least(boundary, result.packing.circles.map(circle => circle.radius))
      and boundaries.keeps_given(boundary, result.packing.circles.map(circle => circle.radius))
  }

  // A failure is about the given boundary, and is true of it.
  claim if fails BoundaryError(error) { boundaries.is_at_fault(pattern, boundary, error) }
  claim if fails NotPacked(refused) {
    is_true_refusal(refused, pattern, boundary, options.tolerance)
  }

  refused = match take try_once(pattern, boundary, options) {
    :apart(packing) => return Separated { packing, boundary }
    :flawed(own) => own
    :impossible(error) => fail error
  }

  var lowest_try: LowestTry? = none
  for step in steps {
    lowered = boundaries.lower_limits(boundary, step.to_radians()) else continue
    match take try_once(pattern, lowered, options) {
      :apart(packing) => return Separated { packing, boundary: lowered }
      :flawed(NotPacked { flaw, attempt, .. }) => lowest_try = LowestTry {
        step: step.to_radians(),
        flaw,
        size_ratio: attempt.size_ratio(),
      }
      :impossible(_) => {}
    }
  }

  fail NotPacked { ..refused, lowest_try }
}

// Cuts each triangle into four, and returns the finer pattern with a boundary to pack it by.
// Corners keep their numbers, and the new one in the middle of `pattern.edges()[i]` is number
// `pattern.corner_count + i`.
//
// If the boundary has only plain radii or only angles, the outline through its centers keeps its
// length. Otherwise only an edge between two plain radii is sure to, and the packing as a whole can
// shrink by much, so `fit` it to the size that you need.
pub fn subdivide(pattern: Pattern, boundary: Boundary) -> Subdivision fails BoundaryError {
  claim succeeds == boundaries.fits(pattern, boundary)
  claim if fails BoundaryError(error) { boundaries.is_at_fault(pattern, boundary, error) }
  claim if succeeds {
    subdivision.is_finer_copy(result, pattern, boundary, pattern.edges())
  }

  subdivision.subdivide(pattern, boundary)
}

// The size of the largest gap or overlap among the contacts.
pub fn Packing.worst_gap(self) -> F64 {
  claim is_worst(result, @contacts.map(contact => contact.gap))

  worst_of(@contacts, contact => contact.gap)
}

// The size of the largest angle error, in radians.
pub fn Packing.worst_angle_error(self) -> F64 {
  claim is_worst(result, @angle_errors)

  worst_of(@angle_errors, error => error)
}

// The smallest upright rectangle that holds every circle.
pub fn Packing.bounds(self) -> Bounds { extent.bounds(@circles) }

// Returns two corners whose circles overlap by more than the tolerance, if there are any. Circles
// that aren't neighbors can, when the boundary makes the patch curl around onto itself.
pub fn Packing.find_overlap(self, tolerance: Tolerance = default_tolerance) -> (Int, Int)? {
  extent.find_overlap(@circles, tolerance)
}

// Makes a copy that's as large as fits in the rectangle, with its bounds centered there. It isn't
// turned, mirrored or stretched. If you packed with a tolerance of your own, give it here too.
pub fn Packing.fit(self, rectangle: Bounds, tolerance: Tolerance = default_tolerance) -> Fitted
    fails FitError {
  claim (fails FitError.bad_rectangle) == not fitting.is_good_rectangle_spec(rectangle)

  // Whether it works or not, what comes back is the same picture, with its own errors.
  claim if succeeds { is_scaled_copy(result, self) }
  claim if fails FitError.spoiled(_, attempt) { is_scaled_copy(attempt, self) }

  // Rounding hasn't lost a circle or a contact, or made an overlap.
  claim if succeeds {
    every circle in result.packing.circles { measures.is_real(circle) }
  }

  claim if succeeds {
    every contact in result.packing.contacts {
      if measures.touch(@circles[contact.first], @circles[contact.second], tolerance) {
        contact.gap.abs() <= tolerance
      }
    }
  }

  // Nor has it taken an angle's error over the tolerance, or a circle's neighbors to a full turn.
  claim if succeeds {
    distortion.keeps_errors(@angle_errors, result.packing.angle_errors, tolerance)
      and distortion.keeps_fans_open(@circles, result.packing.circles, @goals)
  }

  claim if succeeds and @find_overlap(tolerance) is none {
    extent.are_apart(result.packing.circles, tolerance)
  }

  if not fitting.is_good_rectangle(rectangle) { fail :bad_rectangle }

  scaled = fitting.scale_into(@circles, rectangle) else fail :out_of_range
  edges = @contacts.map(contact => (contact.first, contact.second))
  packing = @with_circles(scaled.circles)
  found = distortion.find(@picture(), packing.picture(), edges, @goals, tolerance)
  fitted = Fitted { packing, factor: scaled.factor }
  if found is some(corner) { fail :spoiled(corner, fitted) }
  fitted
}
