// Packs and fits large patterns as a user's program would, and fails if any misses the default
// tolerance.

import circles { Boundary, Bounds, Condition, Packing, Pattern, Separated, Subdivision }
import math { pi }

fn pack_and_report(name: Str, pattern: Pattern, boundary: Boundary) {
  start = Clock.monotonic()
  packing = circles.pack(pattern, boundary)
  took = Clock.monotonic() - start
  if packing.find_overlap() is some(pair) { panic("circles {pair} overlap in the {name}") }
  Console.print("{name}: {packing.circles.size} circles in {took}, worst gap {packing.worst_gap()}")
  fit_and_report(packing)
}

fn fit_and_report(packing: Packing) {
  start = Clock.monotonic()
  fitted = packing.fit(Bounds { min_x: 10.0, min_y: 10.0, max_x: 200.0, max_y: 287.0 })
  took = Clock.monotonic() - start
  Console.print("  fitted by a factor of {fitted.factor} in {took}")

  box = fitted.packing.bounds()
  if not (box.min_x.is_near(10.0, 1e-12) and box.max_x.is_near(200.0, 1e-12)) {
    panic("the fitted bounds are {box}")
  }

  if took > 5s { panic("fitting took too long") }
}

fn main() {
  flower = Pattern([[0, 1, 2], [0, 2, 3], [0, 3, 4], [0, 4, 5], [0, 5, 1]])
  var fine = Subdivision { pattern: flower, boundary: circles.equal_radii(flower, 1.0) }
  for _ in 0..8 { fine = circles.subdivide(fine.pattern, fine.boundary) }
  pack_and_report("pentagon", fine.pattern, fine.boundary)

  // A long strip with only angles is the hardest shape for news to cross.
  length = 30_000
  var triangles = List<circles.Triangle>()
  for low in 0..2 * length by 2 {
    triangles.extend([[low, low + 2, low + 1], [low + 2, low + 3, low + 1]])
  }

  strip = Pattern(triangles)
  rectangle = Map.of(strip.boundary, corner => {
    (corner, Condition.angle(if 2 <= corner < 2 * length { pi } else { pi / 2.0 }))
  })

  pack_and_report("strip", strip, rectangle)

  // One circle has all of the others as neighbors.
  hub = Pattern(List.filled_by(200_000, i => [0, i + 1, (i + 1) % 200_000 + 1]))
  pack_and_report("hub", hub, circles.equal_radii(hub, 1.0))
  separate_fan()
}

// The fan winds around its first corner, so it takes all but the last of the steps to open it.
fn separate_fan() {
  fan = Pattern(List.filled_by(13, i => [0, i + 1, i + 2]))
  var fine = Subdivision {
    pattern: fan,
    boundary: circles.least_radii(fan, 1.0, 350.0.to_radians()),
  }

  for _ in 0..6 { fine = circles.subdivide(fine.pattern, fine.boundary) }

  start = Clock.monotonic()
  Separated { packing, boundary } = circles.pack_without_overlap(fine.pattern, fine.boundary)
  took = Clock.monotonic() - start
  Console.print("fan: {packing.circles.size} circles without overlap in {took}")

  if packing.circles.size != 27_105 or not packing.circles[0].radius.is_near(1.03258, 5e-6) {
    panic("circle 0 of the fan has radius {packing.circles[0].radius}")
  }

  if boundary != circles.least_radii(fine.pattern, 1.0 / 64.0, 195.0.to_radians()) {
    panic("the fan ended at another step")
  }

  if took > 10s { panic("the fan took too long") }
  fit_and_report(packing)
}
