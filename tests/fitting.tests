// A fitted packing fills its rectangle and is centered there, with one factor for every length.
import circles {
  Boundary, Bounds, Circle, Condition, FitError, Fitted, Options, Packing, Pattern, equal_radii,
  least_radii, pack, pack_without_overlap, subdivide,
}
import math { pi }
import random
import /src/samples { fan, flower, ragged, random_radii }
import ./checks { expect_fitted, has_overlap }
import ./helpers {
  degrees, four_beads, has_circle, has_radius, pack_allowing_full_turn, page, random_page, refusal,
}

test "fitting enlarges a packing and centers it, and leaves the first as it was" {
  beads = four_beads()
  Fitted { packing, factor } = beads.fit(page(0.0, 200.0, 0.0, 100.0))
  expect factor.is_near(2.5, 5e-6) and has_circle(packing, 0, 100.0, 50.0, 10.35534)
  for at, (x, y) in [(75.0, 25.0), (125.0, 25.0), (125.0, 75.0), (75.0, 75.0)] {
    expect has_circle(packing, at + 1, x, y, 25.0)
  }

  expect packing.has_bounds(page(50.0, 150.0, 0.0, 100.0))
  expect has_circle(beads, 1, -10.0, -10.0, 10.0)
}

test "fitting shrinks a packing too" {
  Fitted { packing, factor } = four_beads().fit(page(-3.0, -1.0, 10.0, 20.0))
  expect factor.is_near(0.05, 5e-6)
  expect has_circle(packing, 0, -2.0, 15.0, 0.20711) and has_circle(packing, 1, -2.5, 14.5, 0.5)
}

test "fitting counts whole circles, and its result can be fitted again" {
  boundary: Boundary = Map.of_pairs([(0, :radius(1.0)), (1, :radius(2.0)), (2, :radius(3.0))])
  Fitted { packing, factor } = pack(Pattern([[0, 1, 2]]), boundary).fit(page(0.0, 90.0, 0.0, 90.0))
  expect factor.is_near(10.0, 5e-6) and packing.has_bounds(page(5.0, 85.0, 0.0, 90.0))
  expect has_circle(packing, 0, 35.0, 20.0, 10.0)
    and has_circle(packing, 1, 65.0, 20.0, 20.0)
    and has_circle(packing, 2, 35.0, 60.0, 30.0)

  again = packing.fit(page(-3.0, 5.0, -2.0, 7.0))
  expect again.factor.is_near(0.1, 5e-6)
  expect has_circle(again.packing, 0, 0.0, 0.0, 1.0)
    and has_circle(again.packing, 1, 3.0, 0.0, 2.0)
    and has_circle(again.packing, 2, 0.0, 4.0, 3.0)
}

test "a packing from angles alone is fitted" {
  pattern = Pattern(flower(4))
  square = Map.of(pattern.boundary, corner => (corner, Condition.angle(pi / 2.0)))
  Fitted { packing, factor } = pack(pattern, square).fit(page(0.0, 100.0, 0.0, 100.0))
  expect factor.is_near(200.0, 5e-6)
  expect has_circle(packing, 0, 50.0, 50.0, 10.35534) and has_circle(packing, 3, 75.0, 75.0, 25.0)
}

test "a packing without overlap is fitted" {
  pattern = Pattern(fan(7))
  found = pack_without_overlap(pattern, least_radii(pattern, 1.0, degrees(350)))
  Fitted { packing, factor } = found.packing.fit(page(10.0, 200.0, 10.0, 287.0))
  expect factor.is_near(26.29302, 5e-6) and packing.has_bounds(page(10.0, 200.0, 53.5, 243.5))
  expect has_circle(packing, 0, 105.0, 148.5, 42.41396)
    and has_circle(packing, 1, 173.70698, 148.5, 26.29302)
  expect not has_overlap(packing, 1e-6)
}

test "a pattern is subdivided, packed without overlap and fitted to a page" {
  pattern = Pattern(fan(7))
  finer = subdivide(pattern, least_radii(pattern, 1.0, degrees(350)))
  found = pack_without_overlap(finer.pattern, finer.boundary)
  expect found.packing.circles.size == 24
  expect found.boundary == least_radii(finer.pattern, 0.5, degrees(315))
  expect has_radius(found.packing, 0, 0.90347) and found.packing.circles[1].radius == 0.5

  Fitted { packing, factor } = found.packing.fit(page(10.0, 200.0, 10.0, 287.0))
  expect factor.is_near(32.02649, 5e-6) and has_circle(packing, 0, 107.87401, 148.06871, 28.93506)
}

test "a failed attempt is fitted with the gaps and overlaps that it had" {
  pattern = Pattern(flower(each(5, 7)))
  attempt =
    refusal(() => pack(pattern, equal_radii(pattern, 1.0), Options { max_rounds: 0 })).attempt
  packing = attempt.fit(page(0.0, 200.0, 0.0, 100.0)).packing
  expect packing.worst_gap().is_near(attempt.worst_gap(), 1e-12)
  expect has_overlap(packing, 1e-6) == has_overlap(attempt, 1e-6)
  expect attempt.fit(page(0.0, 1e20, 0.0, 1.0)) fails :spoiled(_, _)
}

test "in any unit, a packing or a failed attempt fills its rectangle and keeps its shape" (
  seed: u32,
) {
  var rng = random.new(seed)
  pattern = Pattern(ragged(rng.between(3, 30), edit rng))
  unit = 10.0.powi(rng.between(-140, 140))
  boundary = random_radii(pattern, 4.0, edit rng, unit)
  var packing = pack_allowing_full_turn(pattern, boundary)
  for _ in 0..3 {
    target = random_page(10.0.powi(rng.between(-140, 140)), 10.0.powi(rng.below(4)), edit rng)
    fitted = packing.fit(target)
    expect_fitted(packing, target, fitted)
    packing = fitted.packing
  }
}

test "a packing that's wider than a float holds is fitted" {
  huge = four_beads(5e307)
  expect not (huge.bounds().max_x - huge.bounds().min_x).is_finite()
  target = page(0.0, 200.0, 0.0, 100.0)
  expect_fitted(huge, target, huge.fit(target))
}

test "a rectangle may lie at the end of what floats hold" {
  target = each(page(1e308, 1.7e308, -1.7e308, -1e308), page(-8e307, 8e307, 0.0, F64.max_value()))
  expect_fitted(four_beads(), target, four_beads().fit(target))
}

test "a rectangle has to be finite, with a positive and finite width and height" {
  (low, high) = each(
    (5.0, 5.0),
    (10.0, 0.0),
    (0.0, F64.infinity()),
    (-1e308, 1e308),
    (F64.nan(), 100.0),
    (0.0, F64.nan()),
  )

  expect four_beads().fit(page(low, high, 0.0, 100.0)) fails :bad_rectangle
  expect four_beads().fit(page(0.0, 100.0, low, high)) fails :bad_rectangle
  expect "{FitError.bad_rectangle}"
    == "the rectangle's sides have to be finite, and its width and height positive and finite"
}

test "a factor that a float can't hold is refused" {
  expect four_beads(1e-300).fit(page(0.0, 1e300, 0.0, 1e300)) fails :out_of_range
  expect four_beads(1e300).fit(page(0.0, 1e-20, 0.0, 1e-20)) fails :out_of_range
}

test "circles that floats can't measure aren't fitted" {
  coin = Circle { x: 0.0, y: 0.0, radius: 1.0 }
  circles: List<Circle> = each(
    [],
    [Circle { ..coin, radius: 3e-323 }],
    [coin, Circle { ..coin, x: F64.nan() }],
    [coin, Circle { ..coin, y: F64.infinity() }],
  )

  packing = Packing { circles, contacts: [], angle_errors: [], rounds: 0 }
  expect packing.fit(page(0.0, 1e-20, 0.0, 1e-20)) fails :out_of_range
}

test "circles that are too small for a float are neither packed nor fitted, and each failure says so" {
  pattern = Pattern([[0, 1, 2]])
  refused = refusal(() => pack(pattern, equal_radii(pattern, 1e-320)))
  expect "{refused}" == "no packing after 0 rounds: circle 0 is too large or too small for a float"
  expect refused.attempt.fit(page(0.0, 1.0, 0.0, 1.0)) fails FitError(error)
    and "{error}"
      == "the circles, or the factor that would fit them, are too large or too small for a float"
}

fn Packing.has_bounds(self, rounded: Bounds) -> Bool {
  box = @bounds()
  box.min_x.is_near(rounded.min_x, 5e-6)
    and box.max_x.is_near(rounded.max_x, 5e-6)
    and box.min_y.is_near(rounded.min_y, 5e-6)
    and box.max_y.is_near(rounded.max_y, 5e-6)
}
