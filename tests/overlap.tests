// Overlaps are found, and packing without overlap cures them by the first step that works, or says
// how far it got.
import circles {
  Boundary, BoundaryError, Circle, Condition, Flaw, LowestTry, NotPacked, Options, Packing, Pattern,
  Separated, equal_radii, least_radii, pack, pack_without_overlap,
}
import math { pi }
import random
import /src/samples { comb, fan, flower, grid, ragged }
import ./checks { expect_packed, has_overlap }
import ./helpers {
  degrees, distance, has_radius, most_twelfths, pack_allowing_full_turn, radii_of, refusal,
}

// Packs without overlap, and checks the result against the spec.
fn separate_and_check(
  pattern: Pattern,
  boundary: Boundary,
  options: Options = Options {},
) -> Separated {
  found = pack_without_overlap(pattern, boundary, options)
  expect_packed(pattern.triangles, found.boundary, found.packing, options.tolerance)
  expect not has_overlap(found.packing, options.tolerance)
  expect pack(pattern, found.boundary, options) == found.packing
  found
}

test "a boundary can force circles that aren't neighbors to overlap" {
  pattern = Pattern(flower(6)[..5])
  var boundary = equal_radii(pattern, 1.0)
  expect pack(pattern, boundary).find_overlap() is none

  boundary[0] = :radius(0.9)
  expect pack(pattern, boundary).find_overlap() == (1, 6)
}

test "an overlap counts only if it's over the tolerance" {
  circles = [0.0, 1.98].map(x => Circle { x, y: 0.0, radius: 1.0 })
  packing = Packing { circles, contacts: [], angle_errors: [], rounds: 0 }
  expect packing.find_overlap(0.009) == (0, 1) and packing.find_overlap(0.011) is none
}

test "two circles overlap even if their radii add up to more than a float holds" {
  pattern = Pattern(fan(4))
  var boundary = equal_radii(pattern, 1e306)
  for corner in [1, 5] { boundary[corner] = :radius(1e308) }
  expect pack(pattern, boundary).find_overlap() == (1, 5)
  expect pack_without_overlap(pattern, boundary) fails NotPacked(refused)
    and refused.flaw == :overlap(1, 5)
}

test "an overlap's message names both circles" {
  expect "{Flaw.overlap(1, 8)}" == "circles 1 and 8 overlap"
}

test "a boundary that gives no overlap is used as it is" {
  pattern = Pattern(fan(5))
  boundary = least_radii(pattern, 1.0, degrees(350))
  found = separate_and_check(pattern, boundary)
  expect found.boundary == boundary and radii_of(found.packing) == List.filled(7, 1.0)
}

test "without overlap, a boundary of angles alone comes back unchanged" {
  pattern = Pattern(flower(4))
  square = Map.of(pattern.boundary, corner => (corner, Condition.angle(degrees(90))))
  Separated { packing, boundary } = separate_and_check(pattern, square)
  expect boundary == square and has_radius(packing, 0, 0.05178)
  for corner in 1..=4 { expect has_radius(packing, corner, 0.125) }
}

test "without overlap, limits are lowered until a fan's two ends only touch" {
  pattern = Pattern(fan(7))
  Separated { packing, boundary } =
    separate_and_check(pattern, least_radii(pattern, 1.0, degrees(350)))
  expect boundary == least_radii(pattern, 1.0, degrees(315))
  expect has_radius(packing, 0, 1.61313) and radii_of(packing)[1..] == List.filled(8, 1.0)
  expect distance(packing, 1, 8).is_near(2.0, 1e-12)
}

test "an overlap that's within the tolerance doesn't lower a limit" {
  pattern = Pattern(fan(7))
  found =
    separate_and_check(pattern, least_radii(pattern, 1.0, degrees(350)), Options { tolerance: 0.4 })
  expect found.boundary == least_radii(pattern, 1.0, degrees(330))
}

test "a strip that curls onto itself is opened out" {
  pattern = Pattern(grid(11, 1))
  curled = least_radii_of_strip(pattern, degrees(350))
  Separated { packing, boundary } = separate_and_check(pattern, curled)
  expect boundary == least_radii_of_strip(pattern, degrees(195))
  for corner in [1, 10] { expect has_radius(packing, corner, 2.02070) }
  for corner in [5, 6] { expect has_radius(packing, corner, 2.38934) }
  expect packing.circles[0].radius == 1.0 and packing.circles[11].radius == 1.0
  expect radii_of(packing)[12..] == List.filled(12, 3.0)
}

fn least_radii_of_strip(pattern: Pattern, limit: F64) -> Boundary {
  Map.of(pattern.boundary, corner => {
    (corner, Condition.at_least(if corner < 12 { 1.0 } else { 3.0 }, limit))
  })
}

test "if every circle may grow and no limit is under 180 degrees, there's an answer" (seed: u32) {
  var rng = random.new(seed)
  pattern = Pattern(ragged(rng.between(3, 80), edit rng))
  spread = each(1.0, 10.0)
  boundary = Map.of(pattern.boundary, corner => {
    (corner, Condition.at_least(spread.pow(rng.float()), degrees(rng.between(180, 359))))
  })

  _ = separate_and_check(pattern, boundary)

  // The last step alone is enough.
  expect not has_overlap(pack(pattern, least_radii(pattern, 1.0, pi)), 1e-6)
}

test "without overlap, a boundary is refused as ordinary packing refuses it" {
  pattern = Pattern(flower(4))
  var boundary = least_radii(pattern, 1.0, degrees(80))
  boundary[2] = :at_least(2.0, degrees(80))
  expect pack_without_overlap(pattern, boundary) fails BoundaryError.angles_too_narrow([1, 2, 3, 4])

  // Lowering this limit would hide its fault.
  boundary[3] = :at_least(1.0, degrees(360))
  expect pack_without_overlap(pattern, boundary) fails BoundaryError.bad_limit(3)
}

test "if no step helps, the failure shows the attempt from the given boundary" {
  pattern = Pattern(fan(7))
  (condition, radius, flaw) = each(
    (Condition.radius(1.31), 1.31, Flaw.overlap(1, 8)),
    (Condition.angle(6.0), 1.40632, Flaw.overlap(1, 8)),
    (Condition.radius(1.0), 1.0, Flaw.full_turn(0)),
  )

  var boundary = least_radii(pattern, 1.0, degrees(350))
  boundary[0] = condition
  expect pack_without_overlap(pattern, boundary) fails NotPacked(refused)
    and refused.flaw == flaw
    and has_radius(refused.attempt, 0, radius)
    and refused.attempt == pack_allowing_full_turn(pattern, boundary)
}

test "a failure only gives a step if a lower limit was tried" {
  pattern = Pattern(fan(7))
  flaw = "the neighbors of circle 0 go a full turn or more around it"
  var boundary = equal_radii(pattern, 1.0)
  plain = refusal(() => pack_without_overlap(pattern, boundary))
  expect "{plain}" == "no packing after 0 rounds: {flaw}"
  expect plain.lowest_try is none

  boundary[1] = :at_least(1.0, degrees(350))
  lowered = refusal(() => pack_without_overlap(pattern, boundary))
  expect "{lowered}"
    == "no packing after 0 rounds: {flaw}; with the limits lowered to 180 degrees, {flaw}"
  expect lowered.lowest_try
    == LowestTry { step: degrees(180), flaw: :full_turn(0), size_ratio: 1.0 }
}

test "the limit on rounds applies to the lowest try too" {
  pattern = Pattern(flower(5))
  boundary = least_radii(pattern, 1.0, degrees(350))
  refused = refusal(() => pack_without_overlap(pattern, boundary, Options { max_rounds: 0 }))
  expect refused.flaw is :wrong_angle(0, error) and error.is_near(-1.04720, 5e-6)
  expect refused.lowest_try == LowestTry { step: degrees(180), flaw: refused.flaw, size_ratio: 1.0 }
}

// The other angles leave 200 degrees for corner 4.
test "an impossible step doesn't count as tried" {
  pattern = Pattern(fan(7))
  var boundary = Map.of([0, 1, 2, 3, 5, 6, 7, 8], corner => {
    (
      corner,
      Condition.angle(degrees(match corner {
        0 => 345
        1 | 8 => 60
        else => 119
      })),
    )
  })

  (limit, step) = each((350, some(degrees(210))), (205, none))
  boundary[4] = :at_least(1.0, degrees(limit))
  expect refusal(() => pack_without_overlap(pattern, boundary)).lowest_try?.step == step
}

test "if the lowest step is beyond floats, the failure says so" {
  pattern = Pattern(comb(30, 5))
  boundary = least_radii(pattern, 1.0, degrees(195))
  refused = refusal(() => pack_without_overlap(pattern, boundary))
  expect pattern.corner_count == 420 and refused.attempt == pack(pattern, boundary)
  expect refused.flaw is :overlap(_, _)

  lowest = refusal(() => pack(pattern, least_radii(pattern, 1.0, pi)))
  expect "{refused}"
    == "no packing after {refused.attempt.rounds} rounds: {refused.flaw}; with the limits lowered to 180 degrees, {lowest.flaw}, and the sizes may be too far apart for floats"
  expect refused.lowest_try is some(tried)
    and tried.step == degrees(180)
    and tried.flaw == lowest.flaw
    and tried.size_ratio.is_near(3.5e26, 5e24)
}

test "floats are only blamed for sizes that are over 10^10 times apart" {
  pattern = Pattern(fan(13))
  radius = each(1e-10, 0.999e-10)
  var boundary = equal_radii(pattern, 1.0)
  boundary[1] = :at_least(1.0, degrees(350))
  boundary[14] = :radius(radius)
  refused = refusal(() => pack_without_overlap(pattern, boundary))
  expect "{refused}".ends_with("for floats") == (radius < 1e-10)
}

test "the answer is from the first step that packs with no overlap, on any boundary" (seed: u32) {
  var rng = random.new(seed)
  pattern = Pattern(ragged(rng.between(3, 30), edit rng))
  boundary = Map.of(pattern.boundary, corner => {
    radius = 4.0.pow(rng.float())
    (
      corner,
      match rng.below(12) {
        0 => Condition.radius(radius)
        1 | 2 => Condition.angle(F64(rng.between(1, most_twelfths(pattern, corner))) * pi / 12.0)
        else => Condition.at_least(radius, degrees(rng.between(120, 359)))
      },
    )
  })

  options = Options {
    tolerance: each(1e-6, 0.05),
    max_rounds: if rng.chance(0.8) { 500 } else { 7 },
  }

  var own_flaw: Flaw? = none
  own = pack(pattern, boundary, options) catch e {
    match e {
      NotPacked(refused) => {
        own_flaw = refused.flaw
        refused.attempt
      }
      BoundaryError(error) => {
        expect pack_without_overlap(pattern, boundary, options) fails BoundaryError(same)
          and same == error
        return
      }
    }
  }

  if first_step_apart(pattern, boundary, options) is some(expected) {
    expect separate_and_check(pattern, boundary, options).boundary == expected
  } else {
    expect pack_without_overlap(pattern, boundary, options) fails NotPacked(refused)
      and refused.attempt == own
      and if own_flaw is some(flaw) { refused.flaw == flaw } else { refused.flaw is :overlap(_, _) }

    refused = refusal(() => pack_without_overlap(pattern, boundary, options))
    expect "{refused}".ends_with(": {refused.flaw}{lowest_step_words(pattern, boundary, options)}")
  }
}

// The model tries the given boundary, which no limit of 360 changes, and then every step.
fn first_step_apart(pattern: Pattern, boundary: Boundary, options: Options) -> Boundary? {
  for count in 0..=12 {
    lowered = with_limits_at_most(boundary, degrees(360 - 15 * count))
    packing = pack(pattern, lowered, options) catch _ { continue }
    if not has_overlap(packing, options.tolerance) { return lowered }
  }

  none
}

// What a failure adds about lower limits. The model goes up from 180 degrees, to the first step
// that lowers a limit and isn't impossible.
fn lowest_step_words(pattern: Pattern, boundary: Boundary, options: Options) -> Text {
  for step in 180..360 by 15 {
    lowered = with_limits_at_most(boundary, degrees(step))
    if lowered == boundary { break }

    var flaw: Flaw? = none
    attempt = pack(pattern, lowered, options) catch e {
      NotPacked(refused) = e else continue
      flaw = refused.flaw
      refused.attempt
    }

    own = flaw else attempt.find_overlap(options.tolerance).map(((a, b)) => Flaw.overlap(a, b))
    sizes = radii_of(attempt)
    is_beyond = sizes.any(large => sizes.any(small => large > 1e10 * small))
    hint = if is_beyond { ", and the sizes may be too far apart for floats" } else { "" }
    return "; with the limits lowered to {step} degrees, {own else panic("it packed")}{hint}"
  }

  ""
}

fn with_limits_at_most(boundary: Boundary, widest: F64) -> Boundary {
  var lowered = copy boundary
  for corner, condition in boundary {
    if condition is :at_least(least, limit) {
      lowered[corner] = :at_least(least, min(limit, widest))
    }
  }

  lowered
}
