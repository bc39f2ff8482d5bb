// Packs large patterns as a user's program would, and fails if any misses the default tolerance.

import circles { Boundary, Condition, Pattern, Subdivision }
import math { pi }

fn pack_and_report(name: Str, pattern: Pattern, boundary: Boundary) {
  start = Clock.monotonic()
  packing = circles.pack(pattern, boundary)
  took = Clock.monotonic() - start
  if packing.find_overlap() is some(pair) { panic("circles {pair} overlap in the {name}") }
  Console.print("{name}: {packing.circles.size} circles in {took}, worst gap {packing.worst_gap()}")
}

fn main() {
  flower = Pattern([[0, 1, 2], [0, 2, 3], [0, 3, 4], [0, 4, 5], [0, 5, 1]])
  var fine = Subdivision { pattern: flower, boundary: circles.equal_radii(flower, 1.0) }
  for _ in 0..8 { fine = circles.subdivide(fine.pattern, fine.boundary) }
  pack_and_report("pentagon", fine.pattern, fine.boundary)

  // A long strip with only angles is the hardest shape for news to cross.
  length = 30_000
  var triangles = List<circles.Triangle>()
  for low in 0..2 * length by 2 {
    triangles.extend([[low, low + 2, low + 1], [low + 2, low + 3, low + 1]])
  }

  strip = Pattern(triangles)
  rectangle = Map.of(strip.boundary, corner => {
    (corner, Condition.angle(if 2 <= corner < 2 * length { pi } else { pi / 2.0 }))
  })

  pack_and_report("strip", strip, rectangle)
}
