// The errors that are shown are those of the circles that come with them, whenever the rounds end.
import circles {
  Boundary, Contact, NotPacked, Options, Packing, Pattern, equal_radii, least_radii, pack,
}
import math { pi }
import random
import /src/samples { fan, flower, irregular, random_radii }
import ./checks { expect_full_turn, expect_packed, expect_true_errors }
import ./helpers { degrees, give_angle, pack_allowing_full_turn, refusal }

test "the options have the defaults that the README gives, and rounds stop at their limit" {
  expect Options {} == Options { tolerance: 1e-6, max_rounds: 500 }

  pattern = Pattern(flower(50))
  options = Options { max_rounds: each(1, 2) }
  refused = refusal(() => pack(pattern, equal_radii(pattern, 1.0), options))
  expect refused.attempt.rounds == options.max_rounds
}

test "running out of rounds is a failure, which shows what's left" {
  pattern = Pattern(flower(5))
  refused = refusal(() => pack(pattern, equal_radii(pattern, 1.0), Options { max_rounds: 0 }))
  expect refused.flaw is :wrong_angle(0, _)
  expect refused.attempt.worst_angle_error().is_near(pi / 3.0, 1e-12)
  expect refused.attempt.worst_gap().is_near(3.0.sqrt() - 1.0, 1e-12)
  expect "{refused}".starts_with(
    "no packing after 0 rounds: the angle at corner 0 is off by -1.047"
  )
}

test "an angle that the radii meet but the centers miss is a failure" {
  pattern = Pattern([[2, 0, 1], [1, 3, 2], [1, 0, 3]])
  boundary: Boundary = Map.of_pairs([(0, :radius(20.0)), (3, :radius(1.0)), (2, :angle(2.7))])
  refused = refusal(() => pack(pattern, boundary, Options { tolerance: 0.01, max_rounds: 5 }))
  expect refused.flaw is :wrong_angle(2, error) and error.is_near(-0.0121, 1e-4)
  expect_true_errors(pattern.triangles, boundary, refused.attempt)
  expect_packed(pattern.triangles, boundary, pack(pattern, boundary, Options { tolerance: 0.01 }))
}

test "a circle that's left over its limit has the difference as its error" {
  pattern = Pattern(fan(5))
  boundary = least_radii(pattern, 1.0, degrees(290))
  refused = refusal(() => pack(pattern, boundary, Options { max_rounds: 0 }))
  expect refused.flaw is :wrong_angle(0, error) and error.is_near(degrees(10), 1e-12)
  expect_true_errors(pattern.triangles, boundary, refused.attempt)
}

test "an error that isn't a number shows as the worst" {
  contacts = [0.5, F64.nan(), 1.0].map(gap => Contact { first: 0, second: 1, gap })
  packing = Packing { circles: [], contacts, angle_errors: [0.5, F64.nan(), 1.0], rounds: 0 }
  expect packing.worst_gap().is_nan() and packing.worst_angle_error().is_nan()
}

test "stopped after any round, the errors are true, and success meets the tolerance" (seed: u32) {
  expect_true_at_every_round(seed)
}

test "an attempt that puts two neighbors on one center still has true errors" {
  expect_true_at_every_round(1089)
}

test "a tolerance of over half a turn still keeps the order" { expect_true_at_every_round(10715) }

fn expect_true_at_every_round(seed: u32) {
  var rng = random.new(seed)
  pattern = Pattern(irregular(rng.between(1, 2), rng.between(1, 2), rng.below(5), edit rng))
  var boundary = random_radii(pattern, 30.0, edit rng)
  exact = pack_allowing_full_turn(pattern, boundary)
  for corner in pattern.boundary {
    if rng.chance(0.6) { give_angle(edit boundary, pattern, exact, corner) }
  }

  for max_rounds in 0..8 {
    // The tightest tolerance that the reported errors allow is where an unreported one would show.
    attempt = pack(pattern, boundary, Options { tolerance: 1e-9, max_rounds }) catch NotPacked(e) {
      e.attempt
    }

    expect_true_errors(pattern.triangles, boundary, attempt)
    tolerance = max(attempt.worst_gap(), attempt.worst_angle_error()) + 1e-9
    packing = pack(pattern, boundary, Options { tolerance, max_rounds }) catch NotPacked(refused) {
      if refused.flaw is not :folded(_) | :wrong_turns(_) {
        expect_full_turn(pattern.triangles, boundary, refused, tolerance)
      }

      continue
    }

    expect_packed(pattern.triangles, boundary, packing, tolerance)
  }
}
