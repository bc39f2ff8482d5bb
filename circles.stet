// Turns a pattern of triangles into a packing, with a circle for each corner and a contact for each
// edge.
//
//     pattern = circles.Pattern([[0, 1, 2], [0, 2, 3], [0, 3, 1]])
//     packing = circles.pack(pattern, circles.equal_radii(pattern, 1.0))

pub module

import ./src/boundary as boundaries
import ./src/extent
import ./src/inspection
import ./src/layout
import ./src/pattern as patterns
import ./src/radii
import ./src/subdivision

pub type Triangle = patterns.Triangle
pub type Pattern = patterns.Pattern
pub type PatternError = patterns.PatternError
pub type Condition = boundaries.Condition
pub type Boundary = boundaries.Boundary
pub type BoundaryError = boundaries.BoundaryError
pub type Circle = layout.Circle
pub type Bounds = extent.Bounds
pub type Flaw = inspection.Flaw
pub type Subdivision = subdivision.Subdivision

pub type Tolerance = F64 where 0.0 < it < F64.infinity()

const default_tolerance = 1e-6

pub data Options {
  // The most that a contact's gap or a corner's angle error may be, in either direction.
  tolerance: Tolerance = default_tolerance,
  // The most times that the radii are adjusted. Most patterns need fewer than 20.
  max_rounds: Size = 500,
}

// Two circles that should touch. `gap` is the space between them, as a share of their radii added
// together, and it's negative if they overlap.
pub data Contact { first: Int, second: Int, gap: F64 }

pub data Packing {
  // One for each corner, by its number.
  circles: List<Circle>,
  // One for each of the pattern's edges.
  contacts: List<Contact>,
  // How far each corner's angle is over its target, in radians. A given angle is measured between
  // the centers, and an inner corner's full turn from the radii. It's 0 where the radius was given.
  angle_errors: List<F64>,
  rounds: Int,
}

// The circles missed the tolerance. `attempt` is how far they got, with its errors.
pub data NotPacked { flaw: Flaw, attempt: Packing }

NotPacked is Shown {
  fn text(self) -> Text {
    "no packing after {@attempt.rounds.with_noun("round", "rounds")}: {@flaw}"
  }
}

// Gives every corner on the boundary the same radius.
pub fn equal_radii(pattern: Pattern, radius: F64) -> Boundary {
  boundaries.equal_radii(pattern, radius)
}

// Finds the circles. The smallest is centered on the origin, the boundary's first edge points along
// the x axis, and "counterclockwise" takes y to point up. If the boundary has only angles, its
// outline through the centers is 1 long.
pub fn pack(pattern: Pattern, boundary: Boundary, options: Options = Options {}) -> Packing
    fails BoundaryError | NotPacked {
  // Every corner gets one circle.
  claim if succeeds { result.circles.size == pattern.corner_count }
  claim if succeeds {
    every circle in result.circles { inspection.is_real(circle) }
  }

  // Every contact and every angle is within the tolerance.
  claim if succeeds {
    inspection.all_touch(pattern.triangles, result.circles, options.tolerance)
  }

  claim if succeeds {
    result.angle_errors.size == pattern.corner_count
      and every error in result.angle_errors { error.abs() <= options.tolerance }
  }

  // Neighbors are in the given order, and go around an inner circle once.
  claim if succeeds {
    every t in pattern.triangles {
      inspection.is_counterclockwise(
        result.circles[t[0]],
        result.circles[t[1]],
        result.circles[t[2]],
      )
    }
  }

  claim if succeeds {
    every corner in 0..pattern.corner_count {
      if pattern.is_inner(corner) {
        inspection.turns_around(result.circles, corner, pattern.neighbors(corner)) == 1
      }
    }
  }

  // The radii that were given come back as they were.
  claim if succeeds {
    radii.keeps_given(boundary, result.circles.map(circle => circle.radius))
  }

  // The gaps that are reported are those of the circles that are returned.
  claim if succeeds {
    every contact in result.contacts {
      identical(
        contact.gap,
        inspection.gap(result.circles[contact.first], result.circles[contact.second]),
      )
    }
  }

  // A boundary is only used if it fits the pattern, and a corner that's blamed is at fault.
  claim fails BoundaryError or boundaries.fits(pattern, boundary)
  claim if fails BoundaryError(error) { boundaries.is_at_fault(pattern, boundary, error) }

  boundaries.check_boundary(pattern, boundary, options.tolerance)
  settled = radii.settle(pattern, boundary, options.max_rounds)
  circles = layout.lay_out(pattern, settled.radii)
  angle_errors = inspection.angle_errors(pattern, boundary, circles)
  contacts = pattern.edges().map(((first, second)) => {
    Contact { first, second, gap: inspection.gap(circles[first], circles[second]) }
  })

  found = inspection.find_flaw(pattern, circles, angle_errors, options.tolerance)
  packing = Packing { circles, contacts, angle_errors, rounds: settled.rounds }
  if found is some(flaw) { fail NotPacked { flaw, attempt: packing } }
  packing
}

// Cuts each triangle into four, and returns the finer pattern with a boundary to pack it by, at
// about the same size. Corners keep their numbers, and the new one in the middle of
// `pattern.edges()[i]` is number `pattern.corner_count + i`.
pub fn subdivide(pattern: Pattern, boundary: Boundary) -> Subdivision fails BoundaryError {
  subdivision.subdivide(pattern, boundary)
}

// The size of the largest gap or overlap among the contacts.
pub fn Packing.worst_gap(self) -> F64 {
  var worst = 0.0
  for contact in @contacts { worst = max(worst, contact.gap.abs()) }
  worst
}

pub fn Packing.worst_angle_error(self) -> F64 {
  var worst = 0.0
  for error in @angle_errors { worst = max(worst, error.abs()) }
  worst
}

// The smallest upright rectangle that holds every circle.
pub fn Packing.bounds(self) -> Bounds { extent.bounds(@circles) }

// Returns two corners whose circles overlap by more than the tolerance, if there are any. Circles
// that aren't neighbors can, when the boundary makes the patch curl around onto itself.
pub fn Packing.find_overlap(self, tolerance: Tolerance = default_tolerance) -> (Int, Int)? {
  extent.find_overlap(@circles, tolerance)
}
