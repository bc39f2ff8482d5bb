// Rounding alone never makes a circle grow, but one that needs the slightest growth gets it.
import circles {
  Boundary, Condition, NotPacked, Options, Pattern, equal_radii, least_radii, pack,
  pack_without_overlap,
}
import math { pi, tau }
import random
import /src/angles { angle_sum }
import /src/samples { fan, flower, grid, irregular, random_radii }
import ./checks { nearly_a_turn }
import ./helpers { degrees, pack_allowing_full_turn, pack_and_check, radii_of, refusal }

test "circles that are exactly at their limits don't grow, in any unit" {
  (petals, limit) = each((6, 120), (3, 60), (4, 90), (5, 108), (360, 179))
  unit = each(1.0, 0.1, 1e-250, 1e250)
  pattern = Pattern(flower(petals))
  packing = pack_and_check(pattern, least_radii(pattern, unit, degrees(limit)))
  expect radii_of(packing)[1..] == List.filled(petals, unit)
}

test "a packing's own radii and angles, as least radii and limits, make nothing grow" (seed: u32) {
  var rng = random.new(seed)
  pattern = Pattern(irregular(rng.between(1, 8), rng.between(1, 8), rng.below(30), edit rng))
  var boundary = random_radii(pattern, 10.0, edit rng)
  first = radii_of(pack_allowing_full_turn(pattern, boundary))
  for corner in pattern.boundary {
    angle = angle_sum(pattern, first, corner)
    if angle < nearly_a_turn { boundary[corner] = :at_least(first[corner], angle) }
  }

  second = radii_of(pack_allowing_full_turn(pattern, boundary))
  for corner in pattern.boundary { expect second[corner] == first[corner] }
}

test "a circle that's barely over its limit grows, unless that's rounding and within the tolerance" {
  pattern = Pattern(fan(3))
  (over, tolerance, has_grown) = each((1e-11, 0.1, true), (5e-13, 0.1, false), (5e-13, 1e-13, true))
  packing = pack_and_check(pattern, least_radii(pattern, 1.0, pi - over), tolerance)
  expect (packing.circles[0].radius > 1.0) == has_grown
}

test "a circle with a thin angle grows by a part in 10^9 too" {
  (pattern, huge) = (Pattern([[0, 1, 2]]), each(1e3, 1e4, 1e5))
  var boundary = equal_radii(pattern, 1.0)
  limit = 2.0 * (1.0 / (1.0 + huge)).asin()
  boundary[0] = :at_least(huge * (1.0 - 1e-9), limit)
  expect (pack(pattern, boundary).circles[0].radius / huge).is_near(1.0, 1e-12)

  boundary[0] = :at_least(huge, limit)
  expect pack(pattern, boundary).circles[0].radius == huge
}

test "growth that fades along a strip leaves the far circles at exactly their least radii" {
  pattern = Pattern(grid(300, 1))
  unit = each(1.0, 0.1, 0.7, 1.9, 123.456)
  var boundary = least_radii(pattern, unit, pi)
  for corner in 301..602 { boundary[corner] = :radius(unit) }
  boundary[0] = :at_least(each(2.0, 50.0, 1e4) * unit, pi)
  found = radii_of(pack_and_check(pattern, boundary))
  expect found[10] > unit and found[40..].all(radius => radius == unit)
}

test "with no plain radius, some circle keeps its least one, even if rounding puts all over" {
  petals = 3 + 37 * each(0..20)
  pattern = Pattern(flower(petals))
  var boundary = least_radii(pattern, 1.0, pi - tau / F64(petals))
  boundary[2] = :at_least(3.0, pi - tau / F64(petals))
  attempt = pack(pattern, boundary, Options { tolerance: 2e-14 }) catch e {
    // At this tolerance, rounding alone can leave the outline open.
    if e is NotPacked(refused) { refused.attempt } else { return }
  }

  expect attempt.circles[2].radius == 3.0
}

test "a tolerance that floats can't meet makes nothing grow, and doesn't use up the rounds" {
  pattern = Pattern(grid(8, 8))
  options = Options { tolerance: 1e-300 }
  boundary = least_radii(pattern, each(1.0, 0.1, 0.7), pi)
  attempt = refusal(() => pack(pattern, boundary, options)).attempt
  expect pattern.boundary.all(corner => attempt.circles[corner].radius == attempt.circles[0].radius)
  expect attempt.rounds < 10
}

fn uneven_square(second: Condition, fourth_least: F64) -> Boundary {
  right = degrees(90)
  Map.of_pairs([
    (1, :at_least(1.0, right)),
    (2, second),
    (3, :at_least(2.0, right)),
    (4, :at_least(fourth_least, right)),
  ])
}

test "a circle that ends right at its limit keeps exactly its least radius" {
  pattern = Pattern(flower(4))
  boundary = uneven_square(each(:at_least(3.0, degrees(90)), :radius(3.0)), 3.0)
  for packing in [pack(pattern, boundary), pack_without_overlap(pattern, boundary).packing] {
    expect packing.circles[2].radius == 3.0 and packing.circles[4].radius == 3.0
    for corner in [1, 3] { expect packing.circles[corner].radius.is_near(3.0, 1e-12) }
  }
}

test "a circle that needs to grow by under a part in 10^9 still does" {
  pattern = Pattern(flower(4))
  boundary = uneven_square(each(:at_least(3.0, degrees(90)), :radius(3.0)), 2.999999999)
  for packing in [pack(pattern, boundary), pack_without_overlap(pattern, boundary).packing] {
    expect packing.circles[4].radius.is_near(3.0, 1e-12)
  }
}

test "a circle doesn't grow by rounding when the rounds run out either" {
  (pattern, boundary) = (Pattern(flower(4)), uneven_square(:radius(3.0), 3.0))
  packing = pack(pattern, boundary, Options { max_rounds: each(0..12) }) catch _ { return }
  expect packing.circles[4].radius == 3.0 or packing.worst_angle_error() > 1e-13
}

test "among circles that all end at their limits, just those grow that need to" (seed: u32) {
  var rng = random.new(seed)
  pattern = Pattern(irregular(rng.between(1, 8), rng.between(1, 3), rng.below(10), edit rng))
  spread = each(1.0, 100.0)
  given = random_radii(pattern, spread, edit rng)
  expect_just_those_grow(pattern, given, rng.float(), edit rng)
}

// The limits are a packing's own angles, so it's the answer if some least radius is its own too.
// Each of the others is its own, a part in 10^9 less, or half.
fn expect_just_those_grow(pattern: Pattern, given: Boundary, own_share: F64, edit rng: random.Rng) {
  known = radii_of(pack_allowing_full_turn(pattern, given))
  var boundary = copy given
  for at, corner in pattern.boundary {
    angle = angle_sum(pattern, known, corner)
    share = if at == 0 or rng.chance(own_share) { 1.0 } else { [1.0 - 1e-9, 0.5][rng.below(2)] }
    if angle < nearly_a_turn { boundary[corner] = :at_least(known[corner] * share, angle) }
  }

  found = radii_of(pack_allowing_full_turn(pattern, boundary))
  for corner, condition in boundary {
    :at_least(least, _) = condition else continue
    expect (found[corner] == least) == (known[corner] == least)
  }
}
