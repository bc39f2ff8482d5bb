// Fitting never changes the shape. A fit shows its own errors, and is spoiled where rounding has
// lost something that the packing had.
import circles {
  Boundary, Bounds, Circle, Condition, FitError, Fitted, Options, Packing, Pattern, Separated,
  equal_radii, least_radii, pack, pack_without_overlap,
}
import math { pi, tau }
import random
import /src/samples { fan, nested_rings, ragged }
import ./checks { expect_fitted, expect_packed, expect_true_errors, has_overlap, meets_in_order }
import ./helpers { degrees, four_beads, give_angle, page, radii_of, random_page }

fn spoiled_fit(packing: Packing, target: Bounds) -> (Int, Fitted) {
  _ = packing.fit(target) catch :spoiled(corner, attempt) { return (corner, attempt) }
  panic("it fitted")
}

fn specks() -> Packing {
  pattern = Pattern(nested_rings(100))
  pack(pattern, equal_radii(pattern, 1.0))
}

test "specks that floats can't place on the page are refused, but can still be drawn" {
  target = page(0.0, 200.0, 0.0, 100.0)
  (corner, attempt) = spoiled_fit(specks(), target)
  expect_fitted(specks(), target, attempt)
  expect attempt.packing.contacts.any(
    contact => contact.first == corner and contact.gap.abs() > 1e-6
  )
  expect attempt.packing.contacts.any(contact => contact.gap == -1.0)
}

test "specks that stay at the origin are fitted" {
  Bounds { min_x, min_y, max_x, max_y } = specks().bounds()
  Fitted { packing, factor } =
    specks().fit(page(2.0 * min_x, 2.0 * max_x, 2.0 * min_y, 2.0 * max_y))
  expect factor == 2.0 and packing.contacts == specks().contacts
}

test "a rectangle that's too far from the origin for its size is refused" {
  target = each(page(1e15, 1e15 + 1.0, 0.0, 0.9), page(0.0, 1e20, 0.0, 1.0))
  expect four_beads().fit(target) fails :spoiled(_, _)
}

test "a rectangle that leaves a circle too small for a float is refused" {
  expect four_beads(1e-10).fit(page(0.0, 1e-307, 0.0, 1e-307)) fails FitError(error)
    and "{error}" == "in that rectangle, floats can't keep the shape around circle 0"
}

test "fitting holds the contacts to the tolerance that it's given" {
  far = page(1e6, 1e6 + 1.0, 0.0, 0.9)
  expect 1e-12 < four_beads().fit(far).packing.worst_gap() < 1e-9
  expect four_beads().fit(far, 1e-12) fails :spoiled(_, _)
}

test "fitting never makes an overlap, even between circles that needn't touch" {
  coins = [0.0, 2.0, 4.0].map(x => Circle { x, y: 0.0, radius: 1.0 })
  row = Packing { circles: coins, contacts: [], angle_errors: [], rounds: 0 }
  expect row.fit(page(1e15, 1e15 + 1.0, 0.0, 1.0)) fails :spoiled(_, attempt)
    and has_overlap(attempt.packing, 1e-6)
}

test "a speck that's rounded onto the line between its neighbors is refused" {
  boundary: Boundary = Map.of_pairs([(0, :radius(1.0)), (1, :radius(1.0)), (2, :radius(1e-30))])
  (_, attempt) = spoiled_fit(pack(Pattern([[0, 1, 2]]), boundary), page(0.0, 200.0, 2000.0, 2100.0))
  expect attempt.packing.worst_gap() < 1e-15
  expect attempt.packing.circles.all(circle => circle.y == 2050.0)
}

test "a packing that was built without goals is refused for such a speck too" {
  boundary: Boundary = Map.of_pairs([(0, :radius(1.0)), (1, :radius(1.0)), (2, :radius(1e-30))])
  packing = Packing { ..pack(Pattern([[0, 1, 2]]), boundary), goals: [] }
  (_, attempt) = spoiled_fit(packing, page(0.0, 200.0, 2000.0, 2100.0))
  expect attempt.packing.worst_gap() < 1e-15 and attempt.packing.angle_errors.is_empty()
}

test "a lone speck is fitted, so long as it touches its neighbors and stays in order" {
  boundary: Boundary = Map.of_pairs([(0, :radius(1.0)), (1, :radius(1.0)), (2, :radius(1e-20))])
  (packing, target) = (pack(Pattern([[0, 1, 2]]), boundary), page(0.0, 200.0, 0.0, 100.0))
  expect_fitted(packing, target, packing.fit(target))
}

test "a loose tolerance doesn't let fitting bend the angles" {
  expect four_beads().fit(page(1e12, 1e12 + 1.0, 0.0, 0.9), 0.1) fails :spoiled(_, attempt)
    and attempt.packing.worst_gap() < 1e-3
}

test "an angle that was only just met isn't rounded out of the tolerance" {
  error = 1e-6 - 1e-12
  boundary = Map.of([(0, 1.0), (1, 1.2), (2, pi - 2.2)], ((corner, angle)) => {
    (corner, Condition.angle(angle - error))
  })

  packing = pack(Pattern([[0, 1, 2]]), boundary, Options { tolerance: 1e-5 })
  expect packing.fit(page(0.0, 1.0, 0.0, 0.9)).packing.angle_errors
    .all(e => e.is_near(error, 1e-14))

  far = page(1e6, 1e6 + 1.0, 0.0, 0.9)
  (corner, attempt) = spoiled_fit(packing, far)
  expect attempt.packing.angle_errors[corner] > 1e-6
  expect packing.fit(far, 1e-5) succeeds
}

test "a circle that had grown has an error if fitting takes it under its limit" {
  boundary: Boundary =
    Map.of_pairs([(0, :at_least(1.0, 1.0)), (1, :radius(1.0)), (2, :radius(2.0))])
  packing = pack(Pattern([[0, 1, 2]]), boundary)
  fitted = packing.fit(page(4e10, 4e10 + 8.0, 4e10, 4e10 + 8.0)).packing
  expect fitted.angle_errors[0].is_near(-5.86e-7, 5e-10)
}

test "a fit shows its own angle errors, and is spoiled once they're over the tolerance" {
  boundary: Boundary = Map.of_pairs([(0, :angle(1.0)), (1, :radius(1.0)), (2, :radius(2.0))])
  once = pack(Pattern([[0, 1, 2]]), boundary).fit(page(4e10, 4e10 + 8.0, 4e10, 4e10 + 8.0)).packing
  expect once.angle_errors[0].is_near(-5.86e-7, 5e-10)

  (corner, twice) = spoiled_fit(once, page(4e10, 4e10 + 9.0, 4e10, 4e10 + 9.0))
  expect corner == 0 and twice.packing.angle_errors[0].is_near(-1.18e-6, 5e-9)
}

test "a fit's errors are from the limits that were used, and know which circles had grown" {
  pattern = Pattern(fan(7))
  found = pack_without_overlap(pattern, least_radii(pattern, 1.0, degrees(350)))
  once = found.packing.fit(page(10.0, 200.0, 10.0, 287.0))
  expect once.factor.is_near(26.29302, 5e-6)
  for packing in [once.packing, once.packing.fit(page(0.0, 1.0, 0.0, 1.0)).packing] {
    expect packing.angle_errors[0].abs() <= 1e-12
    expect packing.angle_errors[1..] == List.filled(8, 0.0)
  }
}

// The rectangles run from those that floats hold easily to those that they can't.
test "wherever it's put, a fit that works meets all that the packing did" (seed: u32) {
  var rng = random.new(seed)
  pattern = Pattern(ragged(rng.between(3, 20), edit rng))
  tolerance = [1e-9, 1e-6, 1e-3][rng.below(3)]
  options = Options { tolerance }
  Separated { packing, boundary } =
    pack_without_overlap(pattern, least_radii(pattern, 1.0, degrees(350)), options)
  var mixed = copy boundary
  for corner in pattern.boundary {
    if rng.chance(0.3) { give_angle(edit mixed, pattern, packing, corner) }
  }

  for digits in [0, rng.between(1, 7), rng.between(8, 15)] {
    target = random_page(1.0, 10.0.powi(digits), edit rng)
    fitted = packing.fit(target, tolerance) catch :spoiled(_, _) {
      smallest = radii_of(packing).min() else panic("no circles")
      box = packing.bounds()
      size = max(box.max_x - box.min_x, box.max_y - box.min_y)
      expect 1e-14 * 10.0.powi(digits) * size / smallest > min(tolerance, 1e-6)
      continue
    }

    expect_fitted(packing, target, fitted)
    expect_packed(pattern.triangles, in_page_units(mixed, fitted.factor), fitted.packing, tolerance)
    expect not has_overlap(fitted.packing, tolerance)
    if digits == 0 {
      expect_true_errors(pattern.triangles, in_page_units(mixed, fitted.factor), fitted.packing)
    }
  }
}

// The rectangles are so far away that each fit bends the angles by much of the tolerance.
test "however often it's fitted, the errors are true, and success meets the tolerance" (seed: u32) {
  var rng = random.new(seed)
  pattern = Pattern(ragged(rng.between(3, 8), edit rng))
  var boundary = least_radii(pattern, 1.0, degrees(rng.between(180, 240)))
  first = pack(pattern, boundary)
  for corner in pattern.boundary {
    if rng.chance(0.3) { give_angle(edit boundary, pattern, first, corner) }
  }

  var packing = pack(pattern, boundary)
  for _ in 0..10 {
    target = random_page(1.0, 1e8 * 100.0.pow(rng.float()), edit rng)
    fitted = packing.fit(target) catch :spoiled(_, attempt) {
      expect_true_errors(
        pattern.triangles,
        in_page_units(boundary, attempt.factor),
        attempt.packing,
      )
      continue
    }

    (packing, boundary) = (fitted.packing, in_page_units(boundary, fitted.factor))
    expect_true_errors(pattern.triangles, boundary, packing)
    expect_packed(pattern.triangles, boundary, packing)
  }
}

fn in_page_units(boundary: Boundary, factor: F64) -> Boundary {
  Map.of_pairs(boundary.map((corner, condition) => {
    (
      corner,
      match condition {
        :radius(radius) => Condition.radius(radius * factor)
        :at_least(least, limit) => Condition.at_least(least * factor, limit)
        :angle(_) => condition
      },
    )
  }))
}

test "however often it's fitted, a circle's neighbors go less than once around it" (seed: u32) {
  expect_in_order_after_fits(seed)
}

test "several small changes don't add up to a full turn" { expect_in_order_after_fits(778) }

fn expect_in_order_after_fits(seed: u32) {
  pattern = Pattern(fan(7))
  var rng = random.new(seed), boundary = equal_radii(pattern, 1.0)
  boundary[0] = :radius(1.0 / ((tau - 1.001e-6) / 14.0).sin() - 1.0)
  var packing = pack(pattern, boundary)
  for _ in 0..30 {
    packing = (packing.fit(random_page(1.0, 3e9, edit rng), 0.1) catch _ { continue }).packing
    expect meets_in_order(pattern, packing, 0)
  }
}
