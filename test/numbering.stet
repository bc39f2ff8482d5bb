// Fails if the way that a long strip's corners are numbered decides whether it packs, or how.

import circles { Boundary, Condition, Options, Packing, Pattern, Triangle }
import math { pi }
import random

// The corners of one side are 0 to `length`, and those of the other side come after them.
fn strip(length: Int) -> List<Triangle> {
  var triangles = List<Triangle>()
  for low in 0..length {
    high = length + 1 + low
    triangles.extend([[low, low + 1, high], [low + 1, high + 1, high]])
  }

  triangles
}

// Corner i gets the number `numbers[i]`.
fn renumbered(pattern: Pattern, boundary: Boundary, numbers: [Int]) -> (Pattern, Boundary) {
  (
    Pattern(pattern.triangles.map([a, b, c] => [numbers[a], numbers[b], numbers[c]])),
    Map.of_pairs(boundary.map((corner, condition) => (numbers[corner], condition))),
  )
}

// Along a strip, rounding moves the radii by up to the square of its length.
fn check_same_radii(first: Packing, packing: Packing, numbers: [Int]) {
  for corner, circle in first.circles {
    radius = packing.circles[numbers[corner]].radius
    if not (radius / circle.radius).is_near(1.0, 1e-8) {
      panic("renumbering took circle {corner} from {circle.radius} to {radius}")
    }
  }
}

fn pack_around_one_large_circle(length: Int, largest: F64, radius_at_5000: F64) {
  pattern = Pattern(strip(length))
  var boundary = circles.least_radii(pattern, 1.0, pi)
  boundary[10_000] = :at_least(largest, pi)
  first = circles.pack(pattern, boundary)

  in_order = List.filled_by(pattern.corner_count, corner => corner)
  var swapped = copy in_order, shuffled = copy in_order, rng = random.new(1)
  swapped.swap(0, 1000)
  rng.shuffle(edit shuffled)
  for numbers in [swapped, shuffled] {
    (other, conditions) = renumbered(pattern, boundary, numbers)
    packings = [
      circles.pack(other, conditions),
      circles.pack_without_overlap(other, conditions).packing,
    ]

    for packing in packings {
      Console.print("a strip of {length}: {packing.rounds} rounds, and {first.rounds} in order")
      if packing.rounds > first.rounds + 2 { panic("that's too many rounds") }
      if packing.find_overlap() is some(pair) { panic("circles {pair} overlap") }

      radii = packing.circles.map(circle => circle.radius)
      if radii.min() != 1.0 or radii.max() != largest { panic("the radii have the wrong range") }
      if not radii[numbers[5000]].is_near(radius_at_5000, 5e-6) { panic("circle 5000 is wrong") }
      check_same_radii(first, packing, numbers)
    }
  }
}

// Limits that leave little or no room pass growth a long way, from a few large circles.
fn drawn_boundary(pattern: Pattern, edit rng: random.Rng) -> Boundary {
  is_closed = rng.chance(0.25)
  room = if is_closed { 0.0 } else { [0.0, 1e-8, 1e-6][rng.below(3)] }
  straight_share = [0.0, 0.0, 0.3][rng.below(3)]
  large = List.filled_by(rng.between(1, 4), _ => rng.below(pattern.corner_count))
  Map.of(pattern.boundary, corner => {
    count = pattern.triangle_count_at(corner)
    limit = if is_closed { F64(count) * pi / 3.0 } else { pi + room }
    if large.has(corner) {
      return (corner, Condition.at_least(100.0.pow(rng.float()), limit))
    }

    is_straight = count == 3 and rng.chance(straight_share)
    (corner, if is_straight { Condition.angle(pi) } else { Condition.at_least(1.0, limit) })
  })
}

// A strip that came near the default rounds in one numbering could run out of them in another. So
// each has to pack in a fifth of them.
fn pack_drawn_strip(seed: Int) {
  var rng = random.new(u32(seed))
  pattern = Pattern(strip(rng.between(1000, 5000)))
  boundary = drawn_boundary(pattern, edit rng)
  options = Options { max_rounds: 100 }
  first = circles.pack(pattern, boundary, options)

  var numbers = List.filled_by(pattern.corner_count, corner => corner)
  for _ in 0..2 {
    rng.shuffle(edit numbers)
    (other, conditions) = renumbered(pattern, boundary, numbers)
    packing = circles.pack(other, conditions, options)
    Console.print("strip {seed}: {packing.rounds} rounds, and {first.rounds} in order")
    check_same_radii(first, packing, numbers)
  }
}

// Only equal radii meet these limits, so the largest circles end right at theirs. Along a strip,
// the rounding of pi alone would make all but one of them grow.
fn pack_around_equal_circles() {
  pattern = Pattern(strip(8000))
  largest = [6262, 8328, 9186, 11_248]
  boundary = Map.of(pattern.boundary, corner => {
    least = if largest.has(corner) { 3.0 } else { F64(1 + corner % 2) }
    (corner, Condition.at_least(least, F64(pattern.triangle_count_at(corner)) * pi / 3.0))
  })

  var numbers = List.filled_by(pattern.corner_count, corner => corner), rng = random.new(1)
  for _ in 0..3 {
    (other, conditions) = renumbered(pattern, boundary, numbers)
    packing = circles.pack(other, conditions)
    for corner in largest {
      radius = packing.circles[numbers[corner]].radius
      if radius != 3.0 { panic("circle {corner} grew to {radius}") }
    }

    rng.shuffle(edit numbers)
  }
}

fn main() {
  pack_around_equal_circles()
  for seed in 0..16 { pack_drawn_strip(seed) }
  pack_around_one_large_circle(10_000, 2.0, 1.30619)
  pack_around_one_large_circle(20_000, 5.0, 2.23595)
}
