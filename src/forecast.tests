import math { pi, tau }
import random
import ./boundary { Boundary, Condition, least_radii }
import ./radii { settle }
import ./samples { flower, grid, ragged }

fn forecast_for(pattern: Pattern, boundary: Boundary) -> List<F64>? {
  var targets: List<F64?> = List.filled(pattern.corner_count, tau), leasts = Map<Int, F64>()
  var start = List.filled(pattern.corner_count, 1.0)
  for corner, condition in boundary {
    match condition {
      :radius(radius) => (targets[corner], start[corner]) = (none, radius)
      :angle(angle) => targets[corner] = angle
      :at_least(least, limit) => {
        (targets[corner], start[corner]) = (limit, least)
        leasts[corner] = least
      }
    }
  }

  forecast(pattern, targets, leasts, start)
}

// On patterns this small, settling never asks for a forecast.
test "a forecast finds the circles that settling grows, and their radii" (seed: u32) {
  var rng = random.new(seed)
  triangles = if rng.chance(0.5) { grid(rng.between(1, 20), 1) } else { ragged(20, edit rng) }
  pattern = Pattern(triangles)
  var boundary = Map.of(pattern.boundary, corner => {
    (corner, Condition.at_least(10.0.pow(rng.float()), pi + rng.float().powi(4)))
  })

  if rng.chance(0.5) { boundary[pattern.boundary[0]] = :radius(3.0) }

  foreseen = forecast_for(pattern, boundary) else panic("no forecast")
  for corner, radius in settle(pattern, boundary, 100, 1e-6).radii {
    expect (foreseen[corner] / radius).is_near(1.0, 1e-9)
    if boundary.get(corner) is some(:at_least(least, _)) {
      expect (foreseen[corner] == least) == (radius == least)
    }
  }
}

test "where limits are met at any size, a forecast gives the smallest" {
  pattern = Pattern(flower(4))
  var boundary = least_radii(pattern, 1.0, pi / 2.0)
  boundary[2] = :at_least(2.0, pi / 2.0)
  foreseen = forecast_for(pattern, boundary) else panic("no forecast")
  expect foreseen[2] == 2.0 and foreseen[1..].all(radius => radius.is_near(2.0, 1e-9))
}

test "impossible limits have no forecast" {
  pattern = Pattern(flower(4))
  expect forecast_for(pattern, least_radii(pattern, 1.0, 1.0)) is none
}
