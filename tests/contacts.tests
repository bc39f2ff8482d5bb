// A success has a real circle for every corner, and those that should touch do. Where floats can't
// manage that, it's a failure.
import circles { Circle, Condition, NotPacked, Packing, Pattern, equal_radii, pack }
import random
import /src/samples { flower, grid, irregular, nested_rings, random_radii }
import ./checks { expect_packed }
import ./helpers { pack_allowing_full_turn, refusal }

test "six coins fit around a seventh" {
  pattern = Pattern(flower(6))
  packing = pack(pattern, equal_radii(pattern, 2.5))
  expect packing.circles[0].radius.is_near(2.5, 1e-12)
  expect packing.contacts.size == 12 and packing.worst_gap() < 1e-14
  box = packing.bounds()
  expect (box.max_x - box.min_x).is_near(15.0, 1e-12)
}

test "a pattern with no inner corner is only laid out" {
  pattern = Pattern(each(grid(1, 1), grid(9, 1), flower(3)[..1].map(triangle => triangle)))
  boundary = Map.of(pattern.boundary, corner => (corner, Condition.radius(F64(corner + 1))))
  packing = pack(pattern, boundary)
  expect packing.rounds == 0
  expect_packed(pattern.triangles, boundary, packing)
}

test "an irregular pattern packs, with uneven radii in any unit" (seed: u32) {
  var rng = random.new(seed)
  pattern = Pattern(irregular(rng.between(1, 8), rng.between(1, 8), rng.below(60), edit rng))
  unit = 10.0.powi(rng.between(-200, 200))
  boundary = random_radii(pattern, 1000.0, edit rng, unit)
  _ = pack_allowing_full_turn(pattern, boundary)
}

test "circles of very different sizes still touch" {
  pattern = Pattern(nested_rings(100))
  boundary = equal_radii(pattern, 1.0)
  packing = pack(pattern, boundary)
  expect packing.circles[299].radius < 1e-90
  expect_packed(pattern.triangles, boundary, packing)
}

test "thousands of neighbors close around one circle without drifting" {
  pattern = Pattern(flower(10_000))
  expect pack(pattern, equal_radii(pattern, 1.0)).worst_gap() < 1e-10
}

test "whatever the radii, success means that the circles touch" (given: [F64; 5]) {
  pattern = Pattern(flower(5))
  boundary = Map.of(pattern.boundary, corner => (corner, Condition.radius(given[corner - 1])))
  packing = pack(pattern, boundary) catch _ { return }
  expect_packed(pattern.triangles, boundary, packing, 1e-5)
}

test "two specks that floats can't both place are a failure" {
  pattern = Pattern(grid(5, 1))
  var boundary = equal_radii(pattern, 1.0)
  for corner in [0, 6, 5, 11] { boundary[corner] = :radius(1e-20) }
  expect refusal(() => pack(pattern, boundary)).flaw is :no_contact(5, 11, _)

  // Smaller still, a speck rounds onto the line between its two large neighbors.
  for corner in [0, 6, 5, 11] { boundary[corner] = :radius(1e-30) }
  expect refusal(() => pack(pattern, boundary)).flaw == :folded(8)
}

test "circles too small for floats to place are a failure" {
  pattern = Pattern([[0, 1, 2]])
  boundary = equal_radii(pattern, each(5e-324, 1e-320))
  expect refusal(() => pack(pattern, boundary)).flaw == :out_of_range(0)
}

// Multiplying by a power of two is exact, so this measures where floats have all of their digits.
test "in any unit, success means that the circles touch once they're enlarged" (seed: u32) {
  var rng = random.new(seed)
  pattern = Pattern(irregular(rng.between(1, 2), 1, rng.below(2), edit rng))
  half_power = -rng.between(490, 537)
  (down, up) = (2.0.powi(half_power), 2.0.powi(-half_power))
  size = F64(rng.between(1, 9))
  packing = pack(pattern, equal_radii(pattern, size * down * down)) catch NotPacked(refused) {
    expect refused.attempt.circles.any(circle => circle.radius < F64.smallest_normal())
    return
  }

  circles = packing.circles.map(Circle { x, y, radius } => {
    Circle { x: x * up * up, y: y * up * up, radius: radius * up * up }
  })

  expect_packed(pattern.triangles, equal_radii(pattern, size), Packing { ..packing, circles })
}
