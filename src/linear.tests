import random

// A grid with random weights, which is held in place only by its first row's diagonal.
fn random_grid(width: Size, edit rng: random.Rng) -> Matrix {
  var matrix = Matrix { diagonal: List.filled(width * width, 0.0), links: [] }
  matrix.diagonal[0] = 1.0
  for low in 0..width * width {
    for high in [low + 1, low + width] {
      if high >= width * width or (high == low + 1 and high % width == 0) { continue }

      weight = 0.001.pow(rng.float())
      matrix.links.push(Link { low, high, weight })
      matrix.diagonal[low] += weight
      matrix.diagonal[high] += weight
    }
  }

  matrix
}

test "a small system has its known answer" {
  matrix = Matrix { diagonal: [2.0, 3.0], links: [Link { low: 0, high: 1, weight: 1.0 }] }
  x = matrix.solve([0.0, 5.0], 1e-14)
  expect x[0].is_near(1.0, 1e-12) and x[1].is_near(2.0, 1e-12)
  expect matrix.solve([0.0, 0.0], 1e-14) == [0.0, 0.0]
}

test "solving undoes multiplying" {
  var rng = random.new(each(0..3))
  matrix = random_grid(each(1, 2, 7, 40), edit rng)
  wanted = matrix.diagonal.map(_ => rng.normal())
  var target = List.filled(wanted.size, 0.0)
  matrix.multiply(wanted, edit target)

  for i, x in matrix.solve(target, 1e-13) { expect x.is_near(wanted[i], 1e-8) }
}
