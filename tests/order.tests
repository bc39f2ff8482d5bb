// In a success, each circle's neighbors are in the given order, and go less than once around a
// boundary circle. A corner that's blamed for a full turn really has one.
import circles { Boundary, Condition, NotPacked, Options, Pattern, equal_radii, pack, subdivide }
import math { tau }
import random
import /src/samples { fan, grid, ragged, random_radii }
import ./checks { expect_full_turn, expect_packed, expect_true_errors, meets_in_order }
import ./helpers { has_circle, refusal }

test "a triangle that's listed the other way around gives the mirror image" {
  boundary: Boundary = Map.of_pairs([(0, :radius(1.0)), (1, :radius(2.0)), (2, :radius(3.0))])
  mirrored = pack(Pattern([[0, 2, 1]]), boundary)
  expect has_circle(mirrored, 0, 0.0, 0.0, 1.0)
    and has_circle(mirrored, 1, 0.0, 3.0, 2.0)
    and has_circle(mirrored, 2, 4.0, 0.0, 3.0)

  for corner, circle in pack(Pattern([[0, 1, 2]]), boundary).circles {
    expect has_circle(mirrored, corner, circle.y, circle.x, circle.radius)
  }
}

test "a fan that's well short of a turn packs, with no overlap" {
  pattern = Pattern(fan(5))
  expect pack(pattern, equal_radii(pattern, 1.0)).find_overlap() is none
}

test "a strip that curls onto itself packs, since each circle's neighbors are in order" {
  pattern = Pattern(grid(11, 1))
  boundary = Map.of(pattern.boundary, corner => {
    (corner, Condition.radius(if corner < 12 { 1.0 } else { 3.0 }))
  })

  packing = pack(pattern, boundary)
  expect_packed(pattern.triangles, boundary, packing)
  expect packing.find_overlap() is not none
}

test "neighbors that go past a full turn are a failure, which can still be drawn" {
  count = each(7, 13)
  pattern = Pattern(fan(count))
  boundary = equal_radii(pattern, 1.0)
  refused = refusal(() => pack(pattern, boundary))
  expect "{refused}"
    == "no packing after 0 rounds: the neighbors of circle 0 go a full turn or more around it"

  attempt = refused.attempt
  expect attempt.circles.map(circle => circle.radius) == List.filled(count + 2, 1.0)
  expect attempt.worst_gap() <= 1e-6
  expect_true_errors(pattern.triangles, boundary, attempt)
}

test "exactly one turn is a failure, whatever the tolerance" {
  pattern = Pattern(fan(6))
  options = Options { tolerance: each(1e-12, 1e-6, 0.1) }
  expect refusal(() => pack(pattern, equal_radii(pattern, 1.0), options)).flaw == :full_turn(0)
}

test "a loose tolerance neither excuses a full turn, nor counts against less than one" {
  pattern = Pattern(fan(7))
  options = Options { tolerance: 0.1 }
  var boundary = equal_radii(pattern, 1.0)
  boundary[0] = :radius(1.3)
  expect refusal(() => pack(pattern, boundary, options)).flaw == :full_turn(0)

  boundary[0] = :radius(1.31)
  expect pack(pattern, boundary, options).find_overlap() == (1, 8)
}

test "the margin is a millionth of a radian, whatever the tolerance" {
  count = each(3, 7, 1000)
  pattern = Pattern(fan(count))
  options = Options { tolerance: each(1e-10, 1e-6, 0.1) }
  short_by = each(0.999e-6, 1.001e-6)
  var boundary = equal_radii(pattern, 1.0)
  boundary[0] = :radius(1.0 / ((tau - short_by) / F64(2 * count)).sin() - 1.0)
  if short_by > 1e-6 {
    expect pack(pattern, boundary, options) succeeds
  } else {
    expect refusal(() => pack(pattern, boundary, options)).flaw == :full_turn(0)
  }
}

test "a given angle that's just short of a full turn is met, and can be subdivided" {
  pattern = Pattern(fan(7))
  (angle, radius) = each((6.0, 1.40632), (tau - 1e-5, 1.30477), (tau - 1.001e-6, 1.30477))
  var boundary = equal_radii(pattern, 1.0)
  boundary[0] = :angle(angle)
  packing = pack(pattern, boundary)
  expect_packed(pattern.triangles, boundary, packing)
  expect packing.circles[0].radius.is_near(radius, 5e-6)

  finer = subdivide(pattern, boundary)
  expect_packed(finer.pattern.triangles, finer.boundary, pack(finer.pattern, finer.boundary))
}

test "a given angle that's met within the tolerance, but by a full turn, is a failure" {
  pattern = Pattern(fan(6))
  var boundary = equal_radii(pattern, 1.0)
  boundary[0] = :angle(6.2)
  expect refusal(() => pack(pattern, boundary, Options { tolerance: 0.1, max_rounds: 0 })).flaw
    == :full_turn(0)
}

test "on a ragged coast, neighbors are in order in a success, and out of it where blamed" (
  seed: u32,
) {
  var rng = random.new(seed)
  pattern = Pattern(ragged(rng.between(3, 80), edit rng))
  spread = each(1.0, 3.0)
  boundary = random_radii(pattern, spread, edit rng)
  options = Options { tolerance: 0.1.powi(rng.between(0, 9)), max_rounds: rng.between(0, 20) }
  packing = pack(pattern, boundary, options) catch NotPacked(refused) {
    if refused.flaw is :full_turn(_) {
      expect_full_turn(pattern.triangles, boundary, refused, options.tolerance)
    }

    return
  }

  expect_packed(pattern.triangles, boundary, packing, options.tolerance)
  for corner in 0..pattern.corner_count { expect meets_in_order(pattern, packing, corner) }
}
