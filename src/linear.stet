// Solves the sparse linear equations that say how each radius should change.

import math

// Stands for the matrix entry `-weight`, at (low, high) and at (high, low).
pub data Link { low: Size, high: Size, weight: F64 }

// A symmetric matrix. Its links are in order of `low`, which is less than `high`. Their weights are
// positive, and in each row they add up to no more than the diagonal.
pub data Matrix { diagonal: List<F64>, links: List<Link> }

// Returns an x for which `matrix * x` is near `target`, by conjugate gradients. It aims to leave an
// error of `accuracy` times the target's length, but the caller has to judge the answer.
pub fn Matrix.solve(self, target: [F64], accuracy: F64) -> List<F64> {
  require target.size == @diagonal.size

  size = target.size
  pivots = @inverse_pivots()
  goal = accuracy * accuracy * math.dot(target, target)
  var x = List.filled(size, 0.0), residual = copy target
  var guess = List.filled(size, 0.0), direction = List.filled(size, 0.0)
  var image = List.filled(size, 0.0), last_fit = 1.0

  // Exact arithmetic would finish in `size` passes. The rest are for rounding.
  for _ in 0..2 * size + 10 {
    if not (math.dot(residual, residual) > goal) { break }

    @estimate(pivots, residual, edit guess)
    fit = math.dot(residual, guess)
    carry = fit / last_fit
    last_fit = fit
    for i in 0..size { direction[i] = guess[i] + carry * direction[i] }

    @multiply(direction, edit image)
    length = fit / math.dot(direction, image)
    if not (0.0 < length < F64.infinity()) { break }

    for i in 0..size {
      x[i] += length * direction[i]
      residual[i] -= length * image[i]
    }
  }

  x
}

fn Matrix.multiply(self, x: [F64], edit product: [F64]) {
  for i, entry in @diagonal { product[i] = entry * x[i] }
  for link in @links {
    product[link.low] -= link.weight * x[link.high]
    product[link.high] -= link.weight * x[link.low]
  }
}

// Factors the matrix roughly, by a Cholesky elimination that changes only the diagonal.
fn Matrix.inverse_pivots(self) -> List<F64> {
  var pivots = copy @diagonal
  for link in @links {
    pivots[link.high] -= link.weight * link.weight / pivots[link.low]
  }

  pivots.map(pivot => 1.0 / pivot)
}

// Solves for `target` with the rough factors.
fn Matrix.estimate(self, inverse_pivots: [F64], target: [F64], edit x: [F64]) {
  for i, entry in target { x[i] = entry * inverse_pivots[i] }
  for link in @links {
    x[link.high] += link.weight * inverse_pivots[link.high] * x[link.low]
  }

  for link in reverse @links {
    x[link.low] += link.weight * inverse_pivots[link.low] * x[link.high]
  }
}
