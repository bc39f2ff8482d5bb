// The angles that circles of given radii make if they touch, wherever they're placed.

import ./pattern { Pattern }
import ./total { Total }

// The angle that a corner's triangles add up to.
pub fn angle_sum(pattern: Pattern, radii: [F64], corner: Int) -> F64 {
  fan_angle(radii, corner, pattern.neighbors(corner), pattern.triangle_count_at(corner))
}

// Adds up a corner's angle in the first `count` triangles that it makes with these neighbors.
pub fn fan_angle(radii: [F64], corner: Int, neighbors: [Int], count: Int) -> F64 {
  var sum = Total()
  for at in 0..count {
    next = neighbors[(at + 1) % neighbors.size]
    sum.add(angle(radii[corner], radii[neighbors[at]], radii[next]))
  }

  sum.value
}

// The angle at a circle's center between two circles that touch it and each other.
pub fn angle(radius: F64, first: F64, second: F64) -> F64 {
  2.0 * half_angle_tangent(radius, first, second).atan()
}

// Unlike the law of cosines, this subtracts nothing, so it stays accurate for thin triangles. It
// uses only ratios, so the unit of length doesn't matter.
fn half_angle_tangent(radius: F64, first: F64, second: F64) -> F64 {
  p = first / radius
  q = second / radius
  (p / (1.0 + p + q) * q).sqrt()
}

// How fast a corner's angle grows with the logarithm of the radius of its neighbor number `at`.
pub fn sensitivity(pattern: Pattern, radii: [F64], corner: Int, at: Int) -> F64 {
  neighbors = pattern.neighbors(corner)
  is_inner = pattern.is_inner(corner)
  radius = radii[corner]
  other = radii[neighbors[at]]
  var tangents = 0.0
  if is_inner or at > 0 {
    tangents += half_angle_tangent(
      radius,
      other,
      radii[neighbors[(at - 1).floor_mod(neighbors.size)]],
    )
  }

  if is_inner or at + 1 < neighbors.size {
    tangents += half_angle_tangent(radius, other, radii[neighbors[(at + 1) % neighbors.size]])
  }

  tangents / (1.0 + other / radius)
}
