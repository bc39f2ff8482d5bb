// The angles that are given on the boundary are met.
import circles { Boundary, BoundaryError, Condition, Options, Pattern, pack }
import math { pi, tau }
import random
import /src/samples { flower, grid, irregular, random_radii }
import ./checks { expect_packed }
import ./helpers { give_angle, pack_allowing_full_turn, rectangle_angles }

test "angles alone make a rectangle, whose outline is 1 long" {
  pattern = Pattern(grid(7, 4))
  boundary = rectangle_angles(pattern, 7)
  packing = pack(pattern, boundary)
  expect_packed(pattern.triangles, boundary, packing, 1e-12)

  (low, high) = (packing.circles[0], packing.circles[39])
  expect (high.x - low.x + high.y - low.y).is_near(0.5, 1e-12)
}

test "angles that nearly close the outline share the difference equally" {
  pattern = Pattern(flower(4))
  boundary = Map.of(pattern.boundary, corner => (corner, Condition.angle(1.571)))
  expect pack(pattern, boundary) fails BoundaryError.outline_open(_)

  for corner, error in pack(pattern, boundary, Options { tolerance: 1e-3 }).angle_errors {
    expect error.is_near(if corner == 0 { 0.0 } else { pi / 2.0 - 1.571 }, 1e-12)
  }
}

test "a gear's angles close its outline, though all of its notches come before its tips" {
  teeth = 2000
  tips = List.filled_by(teeth, i => [i + 1, teeth + 1 + i, (i + 1) % teeth + 1])
  pattern = Pattern(flower(teeth) + tips)
  notch = 5.0 * pi / 3.0 - tau / F64(teeth)
  boundary = Map.of(pattern.boundary.sorted(), corner => {
    (corner, Condition.angle(if corner <= teeth { notch } else { pi / 3.0 }))
  })

  packing = pack(pattern, boundary, Options { tolerance: 1e-10 })
  expect_packed(pattern.triangles, boundary, packing, 1e-10)
}

test "two angles that can only just be met are met" {
  pattern = Pattern([[0, 1, 2]])
  boundary: Boundary =
    Map.of_pairs([(0, :radius(1.0)), (1, :angle(pi / 2.0)), (2, :angle(pi / 2.0 - 1e-9))])
  expect_packed(pattern.triangles, boundary, pack(pattern, boundary))
}

test "a packing's own angles, in place of some or all of its radii, give it back" (seed: u32) {
  var rng = random.new(seed)
  pattern = Pattern(irregular(rng.between(1, 6), rng.between(1, 6), rng.below(30), edit rng))
  var boundary = random_radii(pattern, 100.0, edit rng)
  first = pack_allowing_full_turn(pattern, boundary)

  share = if rng.chance(0.3) { 1.0 } else { rng.float() }
  for corner in pattern.boundary {
    if rng.chance(share) { give_angle(edit boundary, pattern, first, corner) }
  }

  second = pack_allowing_full_turn(pattern, boundary)
  scale = second.circles[0].radius / first.circles[0].radius
  for corner, circle in second.circles {
    expect (circle.radius / first.circles[corner].radius / scale).is_near(1.0, 1e-9)
  }
}
