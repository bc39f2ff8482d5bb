// Facts about a subdivided pattern that the proofs in subdivision.stet use.

part of subdivision

spec fn is_subdivision(coarse: Pattern, fine: Pattern, edges: [(Int, Int)]) -> Bool {
  are_edges_of(edges, coarse.triangles)
    and are_quarters(fine.triangles, coarse.triangles, edges, coarse.corner_count)
}

// An edge's middle is a new corner, whose number leads back to that edge.
proof fn middle_of_edge(coarse: Pattern, edges: [(Int, Int)], a: Int, b: Int) {
  require are_edges_of(edges, coarse.triangles), are_joined(coarse.triangles, a, b)

  spec count = coarse.corner_count
  claim 0 <= a < count and 0 <= b < count and a != b
  claim edges.get(middle(edges, count, a, b) - count) == (min(a, b), max(a, b))
}

// Each edge in the list is one of the pattern's, and its position gives its middle's number.
proof fn middle_of_listed_edge(triangles: [Triangle], edges: [(Int, Int)], count: Int, at: Int) {
  require are_edges_of(edges, triangles), 0 <= at < edges.size

  spec a = edges[at].0
  spec b = edges[at].1
  claim are_joined(triangles, a, b)
  claim middle(edges, count, a, b) == count + at and middle(edges, count, b, a) == count + at
}

proof fn corners_of_quarters(coarse: Pattern, fine: Pattern, edges: [(Int, Int)]) {
  require is_subdivision(coarse, fine, edges)

  claim fine.corner_count == coarse.corner_count + edges.size

  count = coarse.corner_count
  prove every at, t in fine.triangles {
    every corner in t { corner < count + edges.size }
  } by {
    whole = coarse.triangles[at / 4]
    prove is_quartered(fine.triangles, 4 * (at / 4), whole, edges, count)
  }

  first = coarse.triangles[0]
  middle_of_edge(coarse, edges, first[0], first[1])
  (a, b) = edges[edges.size - 1]
  middle_of_listed_edge(coarse.triangles, edges, count, edges.size - 1)

  // The last edge is a side in one direction or the other, so its middle is in use.
  side_is_halved(coarse, fine, edges, a, b)

  // This is the other direction.
  side_is_halved(coarse, fine, edges, b, a)
  prove any t in fine.triangles { t.has(fine.corner_count - 1) }
}

// A side is still there, in two halves.
proof fn side_is_halved(coarse: Pattern, fine: Pattern, edges: [(Int, Int)], a: Int, b: Int) {
  require is_subdivision(coarse, fine, edges)

  spec halfway = middle(edges, coarse.corner_count, a, b)
  claim if has_side(coarse.triangles, a, b) {
    any t in fine.triangles { t[0] == a and t[1] == halfway }
  }

  claim if has_side(coarse.triangles, a, b) {
    any t in fine.triangles { t[0] == b and t[2] == halfway }
  }
}

// The new corner that follows one on the boundary.
spec fn middle_after(coarse: Pattern, edges: [(Int, Int)], corner: Int) -> Int {
  if not (0 <= corner < coarse.corner_count) { return 0 }
  middle(edges, coarse.corner_count, corner, coarse.neighbors(corner).first() else 0)
}

proof fn middles_on_rim_differ(coarse: Pattern, edges: [(Int, Int)], a: Int, b: Int) {
  require are_edges_of(edges, coarse.triangles), coarse.boundary.has(a), coarse.boundary.has(b)

  claim middle_after(coarse, edges, a) >= coarse.corner_count
    and middle_after(coarse, edges, b) >= coarse.corner_count
  claim a == b or middle_after(coarse, edges, a) != middle_after(coarse, edges, b)

  // An edge is open in only one direction, so two corners can't lead along the same one.
  open_side_is_on_boundary(coarse, a, coarse.neighbors(a)[0])

  // The same holds of the second corner.
  open_side_is_on_boundary(coarse, b, coarse.neighbors(b)[0])
  middle_of_edge(coarse, edges, a, coarse.neighbors(a)[0])
  middle_of_edge(coarse, edges, b, coarse.neighbors(b)[0])
}

// Each fine side is half of a coarse one, unless it's between two new corners, and then it has a
// triangle on both sides.
proof fn side_is_half(coarse: Pattern, fine: Pattern, edges: [(Int, Int)], from: Int, to: Int) {
  require is_subdivision(coarse, fine, edges), has_side(fine.triangles, from, to)

  spec count = coarse.corner_count
  claim (from >= count and to >= count and has_side(fine.triangles, to, from))
    or (edges.get(max(from, to) - count) is some((a, b))
      and (is_half(coarse, edges, from, to, a, b) or is_half(coarse, edges, from, to, b, a)))

  if fine.triangles.find_where(t => has_side([t], from, to)) is some(at) {
    whole = coarse.triangles[at / 4]
    prove is_quartered(fine.triangles, 4 * (at / 4), whole, edges, count)
    prove has_side(coarse.triangles, whole[0], whole[1])
      and has_side(coarse.triangles, whole[1], whole[2])
      and has_side(coarse.triangles, whole[2], whole[0])
    middle_of_edge(coarse, edges, whole[0], whole[1])
    middle_of_edge(coarse, edges, whole[1], whole[2])
    middle_of_edge(coarse, edges, whole[2], whole[0])
  }
}

// Says that the way from `from` to `to` is one half of the coarse side from `a` to `b`.
spec fn is_half(coarse: Pattern, edges: [(Int, Int)], from: Int, to: Int, a: Int, b: Int) -> Bool {
  halfway = middle(edges, coarse.corner_count, a, b)
  has_side(coarse.triangles, a, b) and ((from, to) == (a, halfway) or (from, to) == (halfway, b))
}

proof fn open_side_is_halved(coarse: Pattern, fine: Pattern, edges: [(Int, Int)], a: Int, b: Int) {
  require is_subdivision(coarse, fine, edges), has_side(coarse.triangles, a, b)

  spec halfway = middle(edges, coarse.corner_count, a, b)
  claim is_open_side(fine.triangles, a, halfway) == is_open_side(coarse.triangles, a, b)
  claim is_open_side(fine.triangles, halfway, b) == is_open_side(coarse.triangles, a, b)

  middle_of_edge(coarse, edges, a, b)
  side_is_halved(coarse, fine, edges, a, b)
  side_is_halved(coarse, fine, edges, b, a)

  // A side that runs back along either half would be half of one from b to a.
  if has_side(fine.triangles, halfway, a) { side_is_half(coarse, fine, edges, halfway, a) }
  if has_side(fine.triangles, b, halfway) { side_is_half(coarse, fine, edges, b, halfway) }
}

// The fine boundary has the coarse one's corners, and the middles of its edges.
proof fn rim_of_quarters(coarse: Pattern, fine: Pattern, edges: [(Int, Int)], corner: Int) {
  require is_subdivision(coarse, fine, edges)

  claim fine.boundary.has(corner) == any old_corner in coarse.boundary {
    corner == old_corner or corner == middle_after(coarse, edges, old_corner)
  }

  prove every a in coarse.boundary {
    fine.boundary.has(a) and fine.boundary.has(middle_after(coarse, edges, a))
  } by {
    open_side_is_halved(coarse, fine, edges, a, coarse.neighbors(a)[0])
  }

  if fine.boundary.has(corner) {
    next = fine.neighbors(corner)[0]
    side_is_half(coarse, fine, edges, corner, next)
    if edges.get(max(corner, next) - coarse.corner_count) is some((low, high)) {
      (a, b) = if is_half(coarse, edges, corner, next, low, high) {
        (low, high)
      } else {
        (high, low)
      }

      open_side_is_halved(coarse, fine, edges, a, b)
      open_side_is_on_boundary(coarse, a, b)
    }
  }
}
