import math { pi }
import random
import ./angles { angle_sum }
import ./boundary { Condition, equal_radii }
import ./pattern { Triangle }
import ./samples { flower, grid, irregular, ragged }

fn is_close(a: F64, b: F64, tolerance: F64 = 1e-12) -> Bool { (a / b).is_near(1.0, tolerance) }

test "a flower's middle has the radius that trigonometry gives, in any unit" {
  petals = each(3, 4, 6, 7, 1000)
  unit = each(1.0, 1e-250, 1e250)
  pattern = Pattern(flower(petals))
  radii = settle(pattern, equal_radii(pattern, unit), 100, 1e-6).radii
  expect is_close(radii[0], unit * (1.0 / (pi / F64(petals)).sin() - 1.0))
}

test "a circle among three obeys Descartes' theorem" {
  (a, b, c) = each((1.0, 2.0, 3.0), (1.0, 1e6, 1e6), (1e-6, 1.0, 1e6))
  boundary: Boundary =
    Map.of_pairs([(1, :radius(1.0 / a)), (2, :radius(1.0 / b)), (3, :radius(1.0 / c))])
  radii = settle(Pattern(flower(3)), boundary, 100, 1e-6).radii
  expect is_close(1.0 / radii[0], a + b + c + 2.0 * (a * b + b * c + c * a).sqrt(), 1e-11)
}

fn spiral_radius(corner: Int) -> F64 { 1.3.powi(corner % 21) * 0.6.powi(corner / 21) }

test "radii that grow steadily along a grid's boundary give a Doyle spiral" {
  pattern = Pattern(grid(20, 20))
  boundary = Map.of(pattern.boundary, corner => (corner, Condition.radius(spiral_radius(corner))))
  settled = settle(pattern, boundary, 100, 1e-6)
  expect settled.rounds <= 15
  for corner, radius in settled.radii { expect is_close(radius, spiral_radius(corner)) }
}

// The plain version adjusts one radius at a time, and takes its angles from the law of cosines.
fn plain_radii(triangles: [Triangle], boundary: Boundary, corner_count: Size) -> List<F64> {
  var radii = List.filled(corner_count, 1.0), worst = 1.0
  for corner, condition in boundary {
    if condition is :radius(radius) | :at_least(radius, _) { radii[corner] = radius }
  }

  while worst > 1e-11 {
    worst = 0.0
    for corner in 0..corner_count {
      (least, target) = match boundary.get(corner) {
        none => (0.0, 2.0 * pi)
        some(:radius(_)) => continue
        some(:angle(angle)) => (0.0, angle)
        some(:at_least(radius, limit)) => (radius, limit)
      }

      excess = plain_angle_sum(triangles, radii, corner) - target
      if radii[corner] == least and excess <= 0.0 { continue }

      radii[corner] = max(least, radii[corner] * (excess / 4.0).exp())
      worst = max(worst, excess.abs())
    }
  }

  radii
}

fn plain_angle_sum(triangles: [Triangle], radii: [F64], corner: Int) -> F64 {
  var sum = 0.0
  for triangle in triangles {
    at = triangle.find(corner) else continue
    next = radii[triangle[(at + 1) % 3]]
    last = radii[triangle[(at + 2) % 3]]
    (a, b, c) = (radii[corner] + next, radii[corner] + last, next + last)
    sum += ((a * a + b * b - c * c) / (2.0 * a * b)).acos()
  }

  sum
}

test "the radii agree with the plain version's" (seed: u32) {
  var rng = random.new(seed)
  pattern = Pattern(irregular(rng.between(1, 4), rng.between(1, 3), rng.below(5), edit rng))
  boundary = Map.of(pattern.boundary, corner => (corner, Condition.radius(rng.normal().exp())))
  plain = plain_radii(pattern.triangles, boundary, pattern.corner_count)
  for corner, radius in settle(pattern, boundary, 100, 1e-6).radii {
    expect is_close(radius, plain[corner], 1e-8)
  }
}

// The conditions are drawn around a packing that meets them, so they're always possible.
test "circles that may grow agree with the plain version's, beside any other kind" (seed: u32) {
  var rng = random.new(seed)
  pattern = Pattern(ragged(rng.between(3, 12), edit rng))
  var boundary = Map.of(pattern.boundary, corner => (corner, Condition.radius(1.0 + rng.float())))
  known = settle(pattern, boundary, 100, 1e-6).radii
  for at, corner in pattern.boundary {
    angle = angle_sum(pattern, known, corner)
    if angle > 5.5 { continue }

    if at == 0 or rng.chance(0.8) {
      boundary[corner] = :at_least(known[corner] * 0.2.pow(rng.float()), angle + 0.5 * rng.float())
    } else if rng.chance(0.5) {
      boundary[corner] = :angle(angle)
    }
  }

  plain = plain_radii(pattern.triangles, boundary, pattern.corner_count)
  for corner, radius in settle(pattern, boundary, 100, 1e-6).radii {
    expect is_close(radius, plain[corner], 1e-8)
    if boundary.get(corner) is some(:at_least(least, _)) {
      expect (radius == least) == (plain[corner] == least)
    }
  }
}
