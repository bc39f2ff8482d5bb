import random

// A grid with random weights, which is held in place only by its first row's diagonal.
fn random_grid(width: Size, edit rng: random.Rng) -> Matrix {
  var matrix = Matrix { diagonal: List.filled(width * width, 0.0), links: [] }
  matrix.diagonal[0] = 1.0
  for low in 0..width * width {
    for high in [low + 1, low + width] {
      if high >= width * width or (high == low + 1 and high % width == 0) { continue }

      weight = 0.001.pow(rng.float())
      matrix.links.push(Link { low, high, weight })
      matrix.diagonal[low] += weight
      matrix.diagonal[high] += weight
    }
  }

  matrix
}

test "a small system has its known answer" {
  matrix = Matrix { diagonal: [2.0, 3.0], links: [Link { low: 0, high: 1, weight: 1.0 }] }
  x = matrix.solve([0.0, 5.0], 1e-14)
  expect x[0].is_near(1.0, 1e-12) and x[1].is_near(2.0, 1e-12)
  expect matrix.solve([0.0, 0.0], 1e-14) == [0.0, 0.0]
}

test "solving undoes multiplying" {
  var rng = random.new(each(0..3))
  matrix = random_grid(each(1, 2, 7, 40), edit rng)
  wanted = matrix.diagonal.map(_ => rng.normal())
  var target = List.filled(wanted.size, 0.0)
  matrix.multiply(wanted, edit target)

  for i, x in matrix.solve(target, 1e-13) { expect x.is_near(wanted[i], 1e-8) }
}

test "each level is at most half the size of the last, down to one with no links" {
  var rng = random.new(each(0..3))
  matrix = random_grid(40, edit rng)
  var size = matrix.diagonal.size
  for level in coarser_levels(matrix) {
    expect 1 <= level.matrix.diagonal.size <= size / 2
    size = level.matrix.diagonal.size
  }

  expect size == 1
}

// Conjugate gradients relies on this.
test "the rough solution is symmetric and positive" (seed: u32) {
  var rng = random.new(seed)
  matrix = random_grid(rng.between(1, 12), edit rng)
  levels = coarser_levels(matrix)
  a = matrix.diagonal.map(_ => rng.normal())
  b = matrix.diagonal.map(_ => rng.normal())
  (from_a, from_b) = (matrix.estimate(levels, a), matrix.estimate(levels, b))
  expect math.dot(a, from_a) > 0.0
  expect math.dot(b, from_a).is_near(math.dot(a, from_b), 1e-9 * math.dot(a, from_a))
}
