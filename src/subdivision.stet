// Makes a finer pattern, by cutting each triangle into four.

import math { pi }
import ./boundary { Boundary, BoundaryError, Condition, check_conditions }
import ./pattern { Pattern, Triangle }

pub data Subdivision { pattern: Pattern, boundary: Boundary }

pub fn subdivide(pattern: Pattern, boundary: Boundary) -> Subdivision fails BoundaryError {
  check_conditions(pattern, boundary)

  var midpoints = Map<(Int, Int), Int>()
  for at, edge in pattern.edges() { midpoints[edge] = pattern.corner_count + at }

  var triangles = List<Triangle>()
  for [a, b, c] in pattern.triangles {
    (ab, bc, ca) = (midpoint(midpoints, a, b), midpoint(midpoints, b, c), midpoint(midpoints, c, a))
    triangles.extend([[a, ab, ca], [b, bc, ab], [c, ca, bc], [ab, bc, ca]])
  }

  var conditions = Boundary()
  for corner in pattern.boundary {
    next = pattern.neighbors(corner)[0]
    conditions[corner] = halved(boundary[corner])
    conditions[midpoint(midpoints, corner, next)] = between(boundary[corner], boundary[next])
  }

  finer = Pattern(triangles) catch error { panic("a subdivided patch is a patch, but {error}") }
  Subdivision { pattern: finer, boundary: conditions }
}

fn midpoint(midpoints: Map<(Int, Int), Int>, a: Int, b: Int) -> Int {
  midpoints[(min(a, b), max(a, b))]
}

fn halved(condition: Condition) -> Condition {
  match condition {
    :radius(radius) => :radius(radius / 2.0)
    :angle(angle) => :angle(angle)
  }
}

// Between two radii, this keeps the edge's length. Beside an angle, it keeps the edge straight.
fn between(first: Condition, second: Condition) -> Condition {
  if first is :radius(a) and second is :radius(b) { :radius(a / 4.0 + b / 4.0) } else { :angle(pi) }
}
