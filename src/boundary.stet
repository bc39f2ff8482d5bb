// What the designer asks of the circles on the boundary.

import ./pattern { Pattern }

pub type Condition = | radius(F64)

// A condition for each corner on the boundary, and for no other.
pub type Boundary = Map<Int, Condition>

pub type BoundaryError =
  | missing_condition(corner: Int)
  | not_on_boundary(corner: Int)
  | bad_radius(corner: Int)

BoundaryError is Shown {
  fn text(self) -> Text {
    match self {
      :missing_condition(corner) => "boundary corner {corner} has no condition"
      :not_on_boundary(corner) => "corner {corner} has a condition, but isn't on the boundary"
      :bad_radius(corner) => "the radius at corner {corner} isn't positive and finite"
    }
  }
}

// Gives every corner on the boundary the same radius.
pub fn equal_radii(pattern: Pattern, radius: F64) -> Boundary {
  Map.of(pattern.boundary, corner => (corner, Condition.radius(radius)))
}

pub fn check_boundary(pattern: Pattern, boundary: Boundary) fails BoundaryError {
  for corner, condition in boundary {
    if not (0 <= corner < pattern.corner_count) or pattern.is_inner(corner) {
      fail :not_on_boundary(corner)
    }

    match condition {
      :radius(radius) => if not (0.0 < radius < F64.infinity()) { fail :bad_radius(corner) }
    }
  }

  for corner in pattern.boundary {
    if not boundary.has(corner) { fail :missing_condition(corner) }
  }
}
