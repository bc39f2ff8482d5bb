// What a packing keeps when its pattern is subdivided. The finer pattern and its boundary are
// tested in src/subdivision.tests.
import circles {
  Boundary, BoundaryError, Condition, Packing, Pattern, Subdivision, pack, subdivide,
}
import math { pi }
import random
import /src/samples { flower, irregular, random_radii }
import ./checks { expect_packed }
import ./helpers { degrees, distance, give_angle, pack_allowing_full_turn }

test "a triangle's outline stays the same as it's subdivided" {
  boundary: Boundary =
    Map.of_pairs([(0, :angle(pi / 2.0)), (1, :angle(pi / 3.0)), (2, :angle(pi / 6.0))])
  var level = Subdivision { pattern: Pattern([[0, 1, 2]]), boundary }
  for _ in 0..5 {
    level = subdivide(level.pattern, level.boundary)
    packing = pack(level.pattern, level.boundary)
    expect_packed(level.pattern.triangles, level.boundary, packing)
    expect (packing.circles[1].x - packing.circles[0].x).is_near(1.0 / (3.0 + 3.0.sqrt()), 1e-9)
  }
}

test "a triangle with one radius and two angles keeps its shape, but shrinks" {
  boundary: Boundary = Map.of_pairs([(0, :radius(1.0)), (1, :angle(1.4)), (2, :angle(1.4))])
  var level = Subdivision { pattern: Pattern([[0, 1, 2]]), boundary }
  expect distance(pack(level.pattern, level.boundary), 0, 1).is_near(1.205, 1e-3)

  for _ in 0..3 { level = subdivide(level.pattern, level.boundary) }
  packing = pack(level.pattern, level.boundary)
  expect packing.circles[0].radius == 0.125 and distance(packing, 0, 1).is_near(0.296, 1e-3)
  expect (distance(packing, 1, 2) / distance(packing, 0, 1)).is_near(2.0 * 1.4.cos(), 1e-9)
}

test "angles that leave the outline open are subdivided, and only refused when they're packed" {
  pattern = Pattern(flower(4))
  boundary = Map.of(pattern.boundary, corner => (corner, Condition.angle(degrees(80))))
  finer = subdivide(pattern, boundary)
  expect pack(finer.pattern, finer.boundary) fails BoundaryError.outline_open(excess)
    and excess.is_near(-0.69813, 5e-6)
}

test "subdividing keeps an edge between two radii, and an unmixed outline, as long" (seed: u32) {
  var rng = random.new(seed)
  pattern = Pattern(irregular(rng.between(1, 3), rng.between(1, 3), rng.below(5), edit rng))
  var boundary = random_radii(pattern, 100.0, edit rng)
  by_radii = pack_allowing_full_turn(pattern, boundary)
  share = each(0.0, 0.4, 1.0)
  for corner in pattern.boundary {
    if rng.chance(share) { give_angle(edit boundary, pattern, by_radii, corner) }
  }

  finer = subdivide(pattern, boundary)
  coarse = pack_allowing_full_turn(pattern, boundary)
  fine = pack_allowing_full_turn(finer.pattern, finer.boundary)
  for corner in pattern.boundary {
    (next, middle) = (pattern.neighbors(corner)[0], finer.pattern.neighbors(corner)[0])
    if boundary[corner] is :radius(_) and boundary[next] is :radius(_) {
      halves = distance(fine, corner, middle) + distance(fine, middle, next)
      expect (halves / distance(coarse, corner, next)).is_near(1.0, 1e-9)
    }
  }

  if share == 0.0 or boundary.all((_, condition) => condition is :angle(_)) {
    expect (outline_length(finer.pattern, fine) / outline_length(pattern, coarse)).is_near(
      1.0,
      1e-9,
    )
  }
}

fn outline_length(pattern: Pattern, packing: Packing) -> F64 {
  math.sum_of(pattern.boundary, corner => distance(packing, corner, pattern.neighbors(corner)[0]))
}
