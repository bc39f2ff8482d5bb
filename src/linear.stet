// Solves the sparse linear equations that say how each radius should change.
//
// Adjusting each unknown against its neighbors moves news across a large pattern only slowly. So
// neighbors are also merged into groups, and those into larger ones, and each size of group is
// adjusted as a whole. This is multigrid by aggregation.

import math

// A group's members all move by the same amount, which falls short of a smooth correction. This
// makes up for it, and has to stay under 2 for conjugate gradients to work.
const overcorrection = 1.6

// Stands for the matrix entry `-weight`, at (low, high) and at (high, low).
pub data Link { low: Size, high: Size, weight: F64 }

// A symmetric matrix. Its links are in order of `low`, which is less than `high`. Their weights are
// positive, and in each row they add up to no more than the diagonal.
pub data Matrix { diagonal: List<F64>, links: List<Link> }

// The group of each unknown in the level above, and the groups' own equations. An unknown with no
// links needs no group.
type Level { groups: List<Size?>, matrix: Matrix }

// Returns an x for which `matrix * x` is near `target`, by conjugate gradients. It aims to leave an
// error of `accuracy` times the target's length, but the caller has to judge the answer.
pub fn Matrix.solve(self, target: [F64], accuracy: F64) -> List<F64> {
  require target.size == @diagonal.size

  size = target.size
  levels = coarser_levels(self)
  goal = accuracy * accuracy * math.dot(target, target)
  var x = List.filled(size, 0.0), residual = copy target
  var direction = List.filled(size, 0.0), image = List.filled(size, 0.0), last_fit = 1.0

  // Exact arithmetic would finish in `size` passes. The rest are for rounding.
  for _ in 0..2 * size + 10 {
    if not (math.dot(residual, residual) > goal) { break }

    guess = @estimate(levels, residual)
    fit = math.dot(residual, guess)
    carry = fit / last_fit
    last_fit = fit
    for i in 0..size { direction[i] = guess[i] + carry * direction[i] }

    @multiply(direction, edit image)
    length = fit / math.dot(direction, image)
    if not (0.0 < length < F64.infinity()) { break }

    for i in 0..size {
      x[i] += length * direction[i]
      residual[i] -= length * image[i]
    }
  }

  x
}

fn Matrix.multiply(self, x: [F64], edit product: [F64]) {
  for i, entry in @diagonal { product[i] = entry * x[i] }
  for link in @links {
    product[link.low] -= link.weight * x[link.high]
    product[link.high] -= link.weight * x[link.low]
  }
}

// Solves roughly, by a Gauss-Seidel sweep, a correction by groups, and a sweep back.
fn Matrix.estimate(self, levels: [Level], target: [F64]) -> List<F64> {
  var x = List.filled(target.size, 0.0), pull = copy target
  for link in @links {
    pull[link.high] += link.weight / @diagonal[link.low] * pull[link.low]
  }

  for i, entry in @diagonal { x[i] = pull[i] / entry }
  level = levels.first() else return x

  // After that sweep, an unknown is out of balance only with its higher neighbors.
  var group_target = List.filled(level.matrix.diagonal.size, 0.0)
  for link in @links {
    group_target[level.group_of(link.low)] += link.weight * x[link.high]
  }

  // allow(may-not-terminate): Each call drops a level, and as levels halve, there are under 64.
  correction = level.matrix.estimate_twice(levels[1..], group_target)
  for i, group in level.groups {
    if group is some(at) { x[i] += overcorrection * correction[at] }
  }

  pull.copy_from(target)
  for link in @links { pull[link.high] += link.weight * x[link.low] }
  for i, entry in @diagonal { x[i] = pull[i] / entry }
  for link in reverse @links {
    x[link.low] += link.weight / @diagonal[link.low] * x[link.high]
  }

  x
}

// With a single estimate at each level, the errors would compound from one level to the next.
fn Matrix.estimate_twice(self, levels: [Level], target: [F64]) -> List<F64> {
  var x = @estimate(levels, target), residual = List.filled(target.size, 0.0)
  @multiply(x, edit residual)
  for i, entry in target { residual[i] = entry - residual[i] }
  for i, change in @estimate(levels, residual) { x[i] += change }
  x
}

// Every group has at least two members, so each level is at most half the size of the last.
fn coarser_levels(finest: Matrix) -> List<Level> {
  var levels = List<Level>()
  loop {
    matrix = if levels.last() is some(level) { level.matrix } else { finest }
    if matrix.links.is_empty() { return levels }
    levels.push(matrix.coarsened())
  }
}

fn Matrix.coarsened(self) -> Level {
  (groups, count) = @find_groups()
  var level = Level { groups, matrix: Matrix { diagonal: List.filled(count, 0.0), links: [] } }
  for i, group in level.groups {
    if group is some(at) { level.matrix.diagonal[at] += @diagonal[i] }
  }

  var crossing = List<Link>()
  for link in @links {
    (a, b) = (level.group_of(link.low), level.group_of(link.high))
    if a == b {
      level.matrix.diagonal[a] -= 2.0 * link.weight
    } else {
      crossing.push(Link { low: min(a, b), high: max(a, b), weight: link.weight })
    }
  }

  crossing.sort_by_int(link => link.low * count + link.high)
  for link in crossing {
    if edit level.matrix.links.last() is some(last)
        and last.low == link.low
        and last.high == link.high {
      last.weight += link.weight
    } else {
      level.matrix.links.push(link)
    }
  }

  level
}

// Returns each unknown's group, and the number of groups.
fn Matrix.find_groups(self) -> (List<Size?>, Size) {
  var strongest: List<Link?> = List.filled(@diagonal.size, none)
  for link in @links {
    for end in [link.low, link.high] {
      if strongest[end] is not some(best) or link.weight > best.weight { strongest[end] = link }
    }
  }

  // An unknown that has no group yet starts one, with the higher neighbors that it holds firmly.
  var groups: List<Size?> = List.filled(@diagonal.size, none), founders = List<Size>()
  for link in @links {
    is_firm = strongest[link.high] is some(best) and link.weight >= best.weight / 2.0
    if not is_firm or groups[link.high] is not none { continue }

    if groups[link.low] is none {
      groups[link.low] = founders.size
      founders.push(link.low)
    }

    if founders.last() == link.low { groups[link.high] = groups[link.low] }
  }

  // Each that's left over joins the neighbor that holds it most firmly.
  for i, best in strongest {
    if groups[i] is none and best is some(link) {
      other = if link.low == i { link.high } else { link.low }
      if groups[other] is none {
        groups[other] = founders.size
        founders.push(other)
      }

      groups[i] = groups[other]
    }
  }

  (groups, founders.size)
}

fn Level.group_of(self, linked: Size) -> Size {
  @groups[linked] else panic("every unknown with a link has a group")
}
