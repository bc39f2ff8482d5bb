// Makes a finer pattern, by cutting each triangle into four.

part subdivision_lemmas

import math { pi }
import ./boundary { Boundary, BoundaryError, Condition, check_conditions, fits, is_at_fault }
import ./pattern {
  Pattern, Triangle, are_edges_of, are_joined, has_side, is_open_side, open_side_is_on_boundary,
}

pub data Subdivision { pattern: Pattern, boundary: Boundary }

// The number of the new corner in the middle of the edge between two corners.
spec fn middle(edges: [(Int, Int)], count: Int, a: Int, b: Int) -> Int {
  count + (edges.find((min(a, b), max(a, b))) else 0)
}

// Says that each coarse triangle has become four, in its place and with the same direction: one at
// each of its corners, and one between those.
spec fn are_quarters(
  fine: [Triangle],
  coarse: [Triangle],
  edges: [(Int, Int)],
  count: Int,
) -> Bool {
  fine.size == 4 * coarse.size
    and every at, t in coarse { is_quartered(fine, 4 * at, t, edges, count) }
}

spec fn is_quartered(
  fine: [Triangle],
  at: Int,
  t: Triangle,
  edges: [(Int, Int)],
  count: Int,
) -> Bool {
  (ab, bc, ca) = (
    middle(edges, count, t[0], t[1]),
    middle(edges, count, t[1], t[2]),
    middle(edges, count, t[2], t[0]),
  )
  0 <= at
    and at + 3 < fine.size
    and is_triangle(fine[at], t[0], ab, ca)
    and is_triangle(fine[at + 1], t[1], bc, ab)
    and is_triangle(fine[at + 2], t[2], ca, bc)
    and is_triangle(fine[at + 3], ab, bc, ca)
}

spec fn is_triangle(t: Triangle, a: Int, b: Int, c: Int) -> Bool {
  t[0] == a and t[1] == b and t[2] == c
}

// Says that a corner of the boundary, and the new corner after it, have the conditions they should.
spec fn is_carried_over(
  fine: Boundary,
  coarse: Boundary,
  corner: Int,
  halfway: Int,
  next: Int,
) -> Bool {
  kept = fine.get(corner) else return false
  added = fine.get(halfway) else return false
  first = coarse.get(corner) else return false
  second = coarse.get(next) else return false
  is_kept(kept, first) and is_between(added, first, second)
}

// Says that a corner keeps its angle or its limit, and half of its plain or least radius.
spec fn is_kept(kept: Condition, given: Condition) -> Bool {
  opaque

  match given {
    :angle(angle) => kept is :angle(same) and identical(same, angle)
    :radius(radius) => kept is :radius(half) and identical(half, radius / 2.0)
    :at_least(radius, limit) =>
      kept is :at_least(half, same) and identical(half, radius / 2.0) and identical(same, limit)
  }
}

// Says that a new corner beside an angle is straight, and that any other has the mean of two halved
// radii. Unless both are plain, it may grow, with the widest of their limits and a straight angle.
spec fn is_between(added: Condition, first: Condition, second: Condition) -> Bool {
  opaque

  match (first, second) {
    (:angle(_), _) | (_, :angle(_)) => added == :angle(pi)
    (:radius(a), :radius(b)) => added is :radius(mean) and identical(mean, a / 4.0 + b / 4.0)
    (:radius(a), :at_least(b, limit)) | (:at_least(a, limit), :radius(b)) =>
      may_grow(added, a / 4.0 + b / 4.0, max(limit, pi))
    (:at_least(a, one), :at_least(b, other)) =>
      may_grow(added, a / 4.0 + b / 4.0, max(max(one, other), pi))
  }
}

spec fn may_grow(condition: Condition, radius: F64, limit: F64) -> Bool {
  condition is :at_least(least, widest) and identical(least, radius) and identical(widest, limit)
}

// Says that each triangle has become four, with a new corner for each of these edges, and that the
// finer boundary has the conditions that carry over, for just the corners that need one.
pub spec fn is_finer_copy(
  finer: Subdivision,
  pattern: Pattern,
  boundary: Boundary,
  edges: [(Int, Int)],
) -> Bool {
  count = pattern.corner_count
  finer.pattern.corner_count == count + edges.size
    and are_quarters(finer.pattern.triangles, pattern.triangles, edges, count)
    and (every corner: Int {
      finer.boundary.has(corner) == finer.pattern.boundary.has(corner)
    })
    and every corner in pattern.boundary {
      next = pattern.neighbors(corner)[0]
      is_carried_over(finer.boundary, boundary, corner, middle(edges, count, corner, next), next)
    }
}

pub fn subdivide(pattern: Pattern, boundary: Boundary) -> Subdivision fails BoundaryError {
  claim succeeds == fits(pattern, boundary)
  claim if fails BoundaryError(error) { is_at_fault(pattern, boundary, error) }
  claim if succeeds { is_finer_copy(result, pattern, boundary, pattern.edges()) }

  check_conditions(pattern, boundary)

  edges = pattern.edges()
  midpoints = number_midpoints(edges, pattern.corner_count)

  var triangles = List<Triangle>()
  for at, [a, b, c] in pattern.triangles {
    invariant are_quarters(triangles, pattern.triangles[..at], edges, pattern.corner_count)

    (ab, bc, ca) = (midpoint(midpoints, a, b), midpoint(midpoints, b, c), midpoint(midpoints, c, a))
    triangles.extend([[a, ab, ca], [b, bc, ab], [c, ca, bc], [ab, bc, ca]])
  }

  var conditions = Boundary()
  for at, corner in pattern.boundary {
    invariant every done in pattern.boundary[..at] {
      is_carried_over(
        conditions,
        boundary,
        done,
        middle_after(pattern, edges, done),
        pattern.neighbors(done)[0],
      )
    }

    invariant every key, _ in conditions {
      any done in pattern.boundary[..at] {
        key == done or key == middle_after(pattern, edges, done)
      }
    }

    next = pattern.neighbors(corner)[0]
    prove every done in pattern.boundary[..at] {
      done != corner
        and done != middle_after(pattern, edges, corner)
        and corner != middle_after(pattern, edges, done)
        and middle_after(pattern, edges, done) != middle_after(pattern, edges, corner)
    } by {
      middles_on_rim_differ(pattern, edges, done, corner)
    }

    proof middles_on_rim_differ(pattern, edges, corner, corner)
    conditions[corner] = halved(boundary[corner])
    conditions[midpoint(midpoints, corner, next)] = between(boundary[corner], boundary[next])
  }

  finer = Pattern(triangles) catch error { panic("a subdivided patch is a patch, but {error}") }
  proof corners_of_quarters(pattern, finer, edges)
  prove every corner: Int { conditions.has(corner) == finer.boundary.has(corner) } by {
    rim_of_quarters(pattern, finer, edges, corner)
  }

  Subdivision { pattern: finer, boundary: conditions }
}

fn number_midpoints(edges: [(Int, Int)], corner_count: Size) -> Map<(Int, Int), Int> {
  proved require edges.all_distinct(edge => edge)

  claim every edge, number in result { edges.find(edge) == number - corner_count }

  var midpoints = Map<(Int, Int), Int>()
  for at, edge in edges { midpoints[edge] = corner_count + at }
  midpoints
}

fn midpoint(midpoints: Map<(Int, Int), Int>, a: Int, b: Int) -> Int {
  midpoints[(min(a, b), max(a, b))]
}

fn halved(condition: Condition) -> Condition {
  claim is_kept(result, condition)

  match condition {
    :radius(radius) => :radius(radius / 2.0)
    :angle(angle) => :angle(angle)
    :at_least(radius, limit) => :at_least(radius / 2.0, limit)
  }
}

// Between two radii, this keeps the edge's length. Beside an angle, it keeps the edge straight. A
// new limit always lets the edge stay straight, or sharp corners would multiply.
fn between(first: Condition, second: Condition) -> Condition {
  claim is_between(result, first, second)

  (:radius(a) | :at_least(a, _)) = first else return :angle(pi)
  (:radius(b) | :at_least(b, _)) = second else return :angle(pi)
  mean = a / 4.0 + b / 4.0
  if first is :radius(_) and second is :radius(_) { return :radius(mean) }

  var widest = pi
  if first is :at_least(_, limit) { widest = max(widest, limit) }
  if second is :at_least(_, limit) { widest = max(widest, limit) }
  :at_least(mean, widest)
}
