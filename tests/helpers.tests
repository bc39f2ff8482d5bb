// What several of this folder's files use to make a packing, and to read one.
import circles {
  Boundary, BoundaryError, Bounds, Condition, NotPacked, Options, Packing, Pattern, equal_radii,
  pack,
}
import math { pi }
import random
import /src/angles { angle_sum }
import /src/samples { flower }
import ./checks { expect_full_turn, expect_packed, nearly_a_turn }

// Packs, which has to succeed, and checks the result.
pub fn pack_and_check(pattern: Pattern, boundary: Boundary, tolerance: F64 = 1e-6) -> Packing {
  packing = pack(pattern, boundary, Options { tolerance })
  expect_packed(pattern.triangles, boundary, packing, tolerance)
  packing
}

// A drawn boundary can force a full turn. This checks that packing fails exactly then, and returns
// the circles either way.
pub fn pack_allowing_full_turn(pattern: Pattern, boundary: Boundary) -> Packing {
  pack_and_check(pattern, boundary) catch NotPacked(refused) {
    expect_full_turn(pattern.triangles, boundary, refused)
    refused.attempt
  }
}

// Returns the failure of either way of packing, which mustn't succeed.
pub fn refusal<T>(call: fn() -> T fails BoundaryError | NotPacked) -> NotPacked {
  _ = call() catch NotPacked(refused) { return refused }
  panic("it packed")
}

// Asks for the angle that a corner has in this packing. A full turn has to be refused, and then the
// corner keeps its radius.
pub fn give_angle(edit boundary: Boundary, pattern: Pattern, packing: Packing, corner: Int) {
  angle = angle_sum(pattern, radii_of(packing), corner)
  before = replace(edit boundary[corner], :angle(angle))
  if angle >= nearly_a_turn {
    expect pack(pattern, boundary) fails BoundaryError.bad_angle(blamed) and blamed == corner
    boundary[corner] = before
  }
}

// Right angles at the four corners of `grid(columns, rows)`, and straight sides between them.
pub fn rectangle_angles(pattern: Pattern, columns: Int) -> Boundary {
  last = pattern.corner_count - 1
  Map.of(pattern.boundary, corner => {
    is_square = [0, columns, last - columns, last].has(corner)
    (corner, Condition.angle(if is_square { pi / 2.0 } else { pi }))
  })
}

// The widest angle that's in range by itself is under pi for each triangle, and under a full turn.
pub fn most_twelfths(pattern: Pattern, corner: Int) -> Int {
  min(12 * pattern.triangle_count_at(corner), 24) - 1
}

pub fn page(min_x: F64, max_x: F64, min_y: F64, max_y: F64) -> Bounds {
  Bounds { min_x, min_y, max_x, max_y }
}

// A rectangle of about this size, up to `away` times as far from the origin.
pub fn random_page(size: F64, away: F64, edit rng: random.Rng) -> Bounds {
  (x, y) = (size * away * (2.0 * rng.float() - 1.0), size * away * (2.0 * rng.float() - 1.0))
  page(x, x + size * 10.0.pow(rng.float()), y, y + size * 10.0.pow(rng.float()))
}

pub fn four_beads(radius: F64 = 10.0) -> Packing {
  pattern = Pattern(flower(4))
  pack(pattern, equal_radii(pattern, radius))
}

pub fn degrees(count: Int) -> F64 { F64(count).to_radians() }

pub fn radii_of(packing: Packing) -> List<F64> { packing.circles.map(circle => circle.radius) }

// The distance between two corners' centers.
pub fn distance(packing: Packing, first: Int, second: Int) -> F64 {
  (a, b) = (packing.circles[first], packing.circles[second])
  (b.x - a.x).hypot(b.y - a.y)
}

// A number that's expected is given to five places.
pub fn has_radius(packing: Packing, corner: Int, radius: F64) -> Bool {
  packing.circles[corner].radius.is_near(radius, 5e-6)
}

pub fn has_circle(packing: Packing, corner: Int, x: F64, y: F64, radius: F64) -> Bool {
  circle = packing.circles[corner]
  circle.x.is_near(x, 5e-6) and circle.y.is_near(y, 5e-6) and has_radius(packing, corner, radius)
}
