// The triangles, boundaries and circles that several modules' tests use.
import math { tau }
import random
import ./boundary { Boundary, Condition }
import ./layout { Circle }
import ./pattern { Pattern, Triangle }

// Corner 0, with corners 1 to `petals` around it.
pub fn flower(petals: Int) -> List<Triangle> {
  List.filled_by(petals, i => [0, i + 1, (i + 1) % petals + 1])
}

// Corner 0 is on the boundary, and its neighbors are 1 to `count + 1`.
pub fn fan(count: Int) -> List<Triangle> { List.filled_by(count, i => [0, i + 1, i + 2]) }

// Each ring of three corners lies inside the last, and is about a tenth of its size.
pub fn nested_rings(count: Int) -> List<Triangle> {
  var triangles: List<Triangle> = [[3 * count - 3, 3 * count - 2, 3 * count - 1]]
  for outer in 0..3 * (count - 1) {
    next = outer / 3 * 3 + (outer + 1) % 3
    triangles.extend([[outer, next, outer + 3], [next, next + 3, outer + 3]])
  }

  triangles
}

// Rows of squares, each cut in two. The corner at (x, y) is number y * (columns + 1) + x.
pub fn grid(columns: Int, rows: Int) -> List<Triangle> {
  var triangles = List<Triangle>()
  for y in 0..rows {
    for x in 0..columns {
      low = y * (columns + 1) + x
      high = low + columns + 1
      triangles.push([low, low + 1, high])
      triangles.push([low + 1, high + 1, high])
    }
  }

  triangles
}

// A grid with about half of its diagonals turned, and `extra` corners dropped into its triangles.
pub fn irregular(columns: Int, rows: Int, extra: Int, edit rng: random.Rng) -> List<Triangle> {
  var triangles = grid(columns, rows)
  for at in 0..triangles.size by 2 {
    [a, b, d] = triangles[at]
    c = triangles[at + 1][1]
    if rng.chance(0.5) {
      triangles[at] = [a, b, c]
      triangles[at + 1] = [a, c, d]
    }
  }

  for added in 0..extra {
    middle = (columns + 1) * (rows + 1) + added
    [a, b, c] = triangles.swap_remove(rng.below(triangles.size))
    triangles.extend([[a, b, middle], [b, c, middle], [c, a, middle]])
  }

  triangles
}

// A patch with a ragged coast. Each step adds a triangle on the coast, either with a new corner or
// across a corner that then lies inland.
pub fn ragged(corner_count: Int, edit rng: random.Rng) -> List<Triangle> {
  var triangles: List<Triangle> = [[0, 1, 2]], coast: List<Int> = [0, 1, 2], added = 3
  while added < corner_count {
    at = rng.below(coast.size)
    (a, b, c) = (coast[at], coast[(at + 1) % coast.size], coast[(at + 2) % coast.size])
    if rng.chance(0.5) and not triangles.any(triangle => triangle.has(a) and triangle.has(c)) {
      triangles.push([a, c, b])
      _ = coast.remove((at + 1) % coast.size)
    } else {
      triangles.push([a, added, b])
      coast.insert(at + 1, added)
      added += 1
    }
  }

  triangles
}

// The same triangles, with the number `numbers[i]` for corner i.
pub fn renumbered(triangles: [Triangle], numbers: [Int]) -> List<Triangle> {
  triangles.map([a, b, c] => [numbers[a], numbers[b], numbers[c]])
}

// A row of unit squares, with a column of `height` more on every other one. The corners are
// numbered row by row from the bottom.
pub fn comb(teeth: Int, height: Int) -> List<Triangle> {
  columns = 2 * teeth - 1
  grid(columns, height + 1).filter(triangle => {
    (x, y) = (triangle[2] % (columns + 1), triangle[0] / (columns + 1))
    y == 0 or x % 2 == 0
  })
}

// Plain radii that are drawn from `unit` up to `spread` times that.
pub fn random_radii(
  pattern: Pattern,
  spread: F64,
  edit rng: random.Rng,
  unit: F64 = 1.0,
) -> Boundary {
  Map.of(pattern.boundary, corner => (corner, Condition.radius(unit * spread.pow(rng.float()))))
}

// Unit circles around one at the origin, a sixth of a turn apart.
pub fn coins(petals: Int) -> List<Circle> {
  var circles: List<Circle> = [Circle { x: 0.0, y: 0.0, radius: 1.0 }]
  for at in 0..petals {
    turn = F64(at) * tau / 6.0
    circles.push(Circle { x: 2.0 * turn.cos(), y: 2.0 * turn.sin(), radius: 1.0 })
  }

  circles
}
