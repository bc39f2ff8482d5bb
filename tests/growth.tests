// A circle keeps its least radius, unless it has to grow to keep its angle to its limit.
import circles {
  Boundary, BoundaryError, Condition, NotPacked, Options, Packing, Pattern, equal_radii,
  least_radii, pack,
}
import math { pi }
import random
import /src/samples { fan, flower, grid, ragged }
import ./checks { expect_true_errors }
import ./helpers { degrees, has_radius, pack_and_check, radii_of }

test "a circle that's under its limit keeps its least radius, and has no error" {
  pattern = Pattern(fan(5))
  packing = pack(pattern, least_radii(pattern, 1.0, degrees(350)))
  expect packing == Packing { ..pack(pattern, equal_radii(pattern, 1.0)), goals: packing.goals }
}

test "a circle that's over its limit grows until it's at it, though others may still overlap" {
  pattern = Pattern(fan(7))
  (limit, radius, overlap) = each((350, 1.36620, some((1, 8))), (180, 3.49396, none))
  packing = pack_and_check(pattern, least_radii(pattern, 1.0, degrees(limit)))
  expect has_radius(packing, 0, radius) and radii_of(packing)[1..] == List.filled(8, 1.0)
  expect packing.find_overlap() == overlap
}

test "one circle's growth can make another grow" {
  boundary: Boundary = Map.of_pairs([
    (0, :at_least(1.0, degrees(40))),
    (1, :at_least(1.0, degrees(65))),
    (2, :radius(1.0)),
  ])

  packing = pack_and_check(Pattern([[0, 1, 2]]), boundary)
  expect has_radius(packing, 0, 2.10821) and has_radius(packing, 1, 1.20446)
  expect packing.circles[2].radius == 1.0
}

test "limits that just close the outline are all met, by the smallest circles that can" {
  pattern = Pattern(flower(4))
  var boundary = least_radii(pattern, 1.0, degrees(90))
  boundary[2] = :at_least(2.0, degrees(90))
  packing = pack_and_check(pattern, boundary)
  expect has_radius(packing, 0, 0.82843) and packing.circles[2].radius == 2.0
  for corner in 1..=4 { expect packing.circles[corner].radius.is_near(2.0, 1e-12) }
}

test "limits that close the outline within the tolerance share the difference" {
  pattern = Pattern(flower(4))
  boundary = least_radii(pattern, 1.0, 1.5707)
  expect pack(pattern, boundary, Options {
    tolerance: 3.8e-4,
  }) fails BoundaryError.angles_too_narrow(_)

  packing = pack_and_check(pattern, boundary, 3.9e-4)
  expect radii_of(packing)[1..] == [1.0, 1.0, 1.0, 1.0]
  for error in packing.angle_errors[1..] { expect error.is_near(pi / 2.0 - 1.5707, 1e-12) }
}

test "stopped after any round, no circle is under its least radius" (seed: u32) {
  var rng = random.new(seed)
  pattern = Pattern(ragged(rng.between(3, 20), edit rng))
  boundary = Map.of(pattern.boundary, corner => {
    (corner, Condition.at_least(30.0.pow(rng.float()), degrees(rng.between(180, 300))))
  })

  for max_rounds in 0..10 {
    attempt = pack(pattern, boundary, Options { max_rounds }) catch NotPacked(e) { e.attempt }
    expect attempt.rounds <= max_rounds
    expect_true_errors(pattern.triangles, boundary, attempt)
  }

  _ = pack_and_check(pattern, boundary)
}

test "growth runs the length of a thin strip in far fewer rounds than it has circles" {
  pattern = Pattern(grid(1000, 1))
  limit = pi + each(0.0, 1e-5)
  var boundary = least_radii(pattern, 1.0, limit)
  boundary[300] = :at_least(2.0, limit)
  packing = pack_and_check(pattern, boundary)
  expect packing.circles[500].radius > 1.0 and packing.rounds < 60
}

test "a strip of nearly even least radii packs" (seed: u32) { _ = pack_nearly_even_strip(seed) }

test "guesses at which circles grow don't go in circles" {
  expect pack_nearly_even_strip(each(25, 34, 61)).rounds < 40
}

// Least radii that are nearly even leave it finely balanced which circles have to grow.
fn pack_nearly_even_strip(seed: u32) -> Packing {
  var rng = random.new(seed), boundary = Boundary()
  pattern = Pattern(grid(rng.between(1, 60), 1))
  for at, corner in pattern.boundary {
    boundary[corner] = :at_least(1.0 + 0.001 * (F64(at) + rng.float()), pi)
  }

  pack_and_check(pattern, boundary, 1e-10)
}
