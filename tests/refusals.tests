// A boundary is refused exactly when a condition is out of range, or some can't be met together.
// There's more on ranges in src/boundary.tests, and on refused patterns in src/pattern.tests.
import circles {
  Boundary, BoundaryError, Condition, Options, Pattern, PatternError, equal_radii, least_radii,
  pack, subdivide,
}
import math { pi, tau }
import random
import /src/samples { fan, flower, grid, irregular }
import ./checks { nearly_a_turn }
import ./helpers { degrees, most_twelfths, pack_allowing_full_turn, radii_of, rectangle_angles }

test "a refused pattern prints as a sentence" {
  expect Pattern([]) fails PatternError(error) and "{error}" == "the pattern has no triangles"
  expect Pattern(flower(3) + [[1, 3, 2]]) fails PatternError(error)
    and "{error}" == "the triangles form a closed surface, with no boundary"
}

test "a refused boundary prints as a sentence" {
  triangle = Pattern([[0, 1, 2]])
  (one, right) = (Condition.radius(1.0), Condition.angle(degrees(90)))
  expect sentence_for(triangle, by_corner([one, one])) == "boundary corner 2 has no condition"
  expect sentence_for(triangle, by_corner([one, :radius(0.0), one]))
    == "the radius at corner 1 isn't positive and finite"
  expect sentence_for(triangle, by_corner([one, right, right]))
    == "no radii can make the angles at corners [1, 2] that wide together"

  square = Pattern(flower(4))
  expect sentence_for(square, by_corner([one; 5]))
    == "corner 0 has a condition, but isn't on the boundary"
  expect sentence_for(square, least_radii(square, 1.0, degrees(80)))
    == "no radii can make the angles at corners [1, 2, 3, 4] that narrow together"
}

fn sentence_for(pattern: Pattern, boundary: Boundary) -> Text {
  _ = pack(pattern, boundary) catch BoundaryError(error) { return "{error}" }
  panic("it packed")
}

// Gives these conditions to corners 0, 1 and so on.
fn by_corner(conditions: [Condition]) -> Boundary {
  Map.of_pairs(List.filled_by(conditions.size, corner => (corner, conditions[corner])))
}

test "a given angle that isn't short of a full turn by over the margin is refused" {
  pattern = Pattern(fan(7))
  var boundary = equal_radii(pattern, 1.0)
  boundary[0] = :angle(each(7.0, tau, tau - 1e-7, tau - 1e-6))
  options = Options { tolerance: each(1e-12, 1e-6, 0.1) }
  expect pack(pattern, boundary, options) fails BoundaryError.bad_angle(0)
  expect subdivide(pattern, boundary) fails BoundaryError.bad_angle(0)
}

test "a least radius has to be positive and finite" {
  pattern = Pattern(flower(4))
  var boundary = least_radii(pattern, 1.0, degrees(350))
  boundary[3] = :at_least(each(0.0, -1.0, F64.nan(), F64.infinity()), degrees(350))
  expect pack(pattern, boundary) fails BoundaryError.bad_radius(3)
  expect subdivide(pattern, boundary) fails BoundaryError.bad_radius(3)
}

test "a limit has to be over 0, and short of a full turn by over the margin" {
  pattern = Pattern(flower(4))
  var boundary = least_radii(pattern, 1.0, degrees(350))
  boundary[3] = :at_least(1.0, each(0.0, -1.0, F64.nan(), degrees(360), nearly_a_turn))
  expect pack(pattern, boundary) fails BoundaryError.bad_limit(3)
  expect subdivide(pattern, boundary) fails BoundaryError.bad_limit(3)
}

test "a bad limit's sentence gives only the rules for a limit" {
  pattern = Pattern([[0, 1, 2]])
  var boundary = equal_radii(pattern, 1.0)
  boundary[0] = :at_least(1.0, degrees(each(0, 360)))
  sentence = "the limit at corner 0 has to be over 0, and short of a full turn by more than a millionth of a radian"
  expect pack(pattern, boundary) fails BoundaryError(error) and "{error}" == sentence
  expect subdivide(pattern, boundary) fails BoundaryError(error) and "{error}" == sentence

  boundary[0] = :at_least(1.0, degrees(350))
  expect pack(pattern, boundary) succeeds

  boundary[0] = :angle(degrees(350))
  expect pack(pattern, boundary) fails BoundaryError.bad_angle(0)
}

test "a limit may be wider than its corner's triangles could make" {
  pattern = Pattern([[0, 1, 2]])
  expect radii_of(pack(pattern, least_radii(pattern, 1.0, tau - 1.001e-6))) == [1.0, 1.0, 1.0]
}

test "two angles that can't both be met are refused" {
  pattern = Pattern([[0, 1, 2]])
  boundary: Boundary =
    Map.of_pairs([(0, :radius(1.0)), (1, :angle(pi / 2.0)), (2, :angle(each(pi / 2.0, 3.0)))])
  expect pack(pattern, boundary) fails BoundaryError.angles_too_wide([1, 2])
}

test "angles that leave their own triangle less than half a turn are refused" {
  pattern = Pattern(grid(1, 1))
  var boundary = Map.of(pattern.boundary, corner => (corner, Condition.angle(1.0)))
  boundary[3] = :radius(1.0)
  expect pack(pattern, boundary) fails BoundaryError.angles_too_narrow([0, 1, 2])
}

test "two long parallel sides can't meet at a corner" {
  set_time_limit(120s)

  length = 100_000
  pattern = Pattern(grid(length, 1))
  var boundary = rectangle_angles(pattern, length)
  boundary[length] = :angle(pi)
  boundary[2 * length + 1] = :radius(1.0)
  expect pack(pattern, boundary) fails BoundaryError.angles_too_wide(_)
}

test "limits that can't close the outline are refused, alone or with angles" {
  pattern = Pattern(flower(4))
  var boundary = least_radii(pattern, 1.0, degrees(80))
  boundary[2] = each(:at_least(2.0, degrees(80)), :angle(degrees(119)))
  expect pack(pattern, boundary) fails BoundaryError.angles_too_narrow([1, 2, 3, 4])
}

test "limits that leave their own triangle less than half a turn are refused" {
  pattern = Pattern(grid(1, 1))
  var boundary = least_radii(pattern, 1.0, each(1.0, pi / 3.0))
  boundary[3] = each(:radius(1.0), :at_least(1.0, 6.0), :at_least(1e30, 6.0))
  expect pack(pattern, boundary) fails BoundaryError.angles_too_narrow([0, 1, 2])
}

// The model tries every group of corners whose radii are free. It returns the boundary corners of
// those that ask too much or too little, with angles counted exactly, in twelfths of pi.
// Those that are in `limits` may be narrower than they ask.
fn impossible_groups(
  pattern: Pattern,
  twelfths: Map<Int, Int>,
  limits: [Int] = [],
) -> List<BoundaryError> {
  var free = List<Int>(), found = List<BoundaryError>()
  for corner in 0..pattern.corner_count {
    if twelfths.has(corner) or not pattern.boundary.has(corner) { free.push(corner) }
  }

  for mask in 1..1 << free.size {
    group = free.filter(corner => ((mask >> (free.find(corner) else 0)) & 1) == 1)
    asked = group.sum(corner => twelfths.get(corner) else 24)
    named = group.filter(corner => twelfths.has(corner))
    touched = pattern.triangles.count(triangle => triangle.any(corner => group.has(corner)))
    held = pattern.triangles.count(triangle => triangle.all(corner => group.has(corner)))
    if group.size == pattern.corner_count {
      if asked < 12 * held { found.push(:angles_too_narrow(named)) }
      continue
    }

    if asked >= 12 * touched and not group.any(corner => limits.has(corner)) {
      found.push(:angles_too_wide(named))
    }

    if asked <= 12 * held { found.push(:angles_too_narrow(named)) }
  }

  found
}

test "angles are refused exactly when some group of them is impossible" (seed: u32) {
  var rng = random.new(seed)
  pattern = Pattern(irregular(rng.between(1, 3), 1, rng.below(3), edit rng))
  share = if rng.chance(0.5) { 1.0 } else { 0.8 }
  var twelfths = Map<Int, Int>()
  for corner in pattern.boundary {
    if rng.chance(share) {
      twelfths[corner] = 1 + rng.below(most_twelfths(pattern, corner))
    }
  }

  // Angles alone are nudged until they close the outline.
  total = 12 * (pattern.boundary.size - 2)
  while twelfths.size == pattern.boundary.size and twelfths.values().sum() != total {
    corner = pattern.boundary[rng.below(pattern.boundary.size)]
    nudged = twelfths[corner] + (total - twelfths.values().sum()).sign()
    if 0 < nudged <= most_twelfths(pattern, corner) { twelfths[corner] = nudged }
  }

  var boundary = equal_radii(pattern, 1.0)
  for corner, count in twelfths { boundary[corner] = :angle(F64(count) * pi / 12.0) }
  impossible = impossible_groups(pattern, twelfths)
  _ = pack_allowing_full_turn(pattern, boundary) catch BoundaryError(error) {
    expect impossible.has(error)
    return
  }

  expect impossible.is_empty()

  // Angles that can be met can still be met once they're subdivided.
  finer = subdivide(pattern, boundary)
  _ = pack_allowing_full_turn(finer.pattern, finer.boundary)
}

test "limits and angles are refused exactly when some group of them is impossible" (seed: u32) {
  var rng = random.new(seed)
  pattern = Pattern(irregular(rng.between(1, 3), 1, rng.below(3), edit rng))
  var twelfths = Map<Int, Int>(), limits = List<Int>(), boundary = Boundary()
  for at, corner in pattern.boundary {
    radius = 100.0.pow(rng.float())
    if at == 0 or rng.chance(0.7) {
      twelfths[corner] = rng.between(1, if rng.chance(0.5) { 12 } else { 23 })
      limits.push(corner)
      boundary[corner] = :at_least(radius, F64(twelfths[corner]) * pi / 12.0)
    } else if rng.chance(0.7) {
      twelfths[corner] = 1 + rng.below(most_twelfths(pattern, corner))
      boundary[corner] = :angle(F64(twelfths[corner]) * pi / 12.0)
    } else {
      boundary[corner] = :radius(radius)
    }
  }

  impossible = impossible_groups(pattern, twelfths, limits)
  _ = pack_allowing_full_turn(pattern, boundary) catch BoundaryError(error) {
    expect impossible.has(error)
    return
  }

  expect impossible.is_empty()
}
