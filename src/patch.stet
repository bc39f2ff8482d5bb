// What it means for triangles to be a patch, in the words that claims use.

part of pattern

// Says that the triangle lies to the left of the edge.
spec fn has_edge(t: Triangle, edge: (Int, Int)) -> Bool {
  edge == (t[0], t[1]) or edge == (t[1], t[2]) or edge == (t[2], t[0])
}

// Says that a triangle lies to the left of the edge from one corner to the other.
pub spec fn has_side(triangles: [Triangle], from: Int, to: Int) -> Bool {
  any t in triangles { has_edge(t, (from, to)) }
}

// Says that two corners share an edge.
pub spec fn are_joined(triangles: [Triangle], a: Int, b: Int) -> Bool {
  has_side(triangles, a, b) or has_side(triangles, b, a)
}

// Says that a triangle has these corners in this order, starting from any of them.
pub spec fn has_triangle(triangles: [Triangle], a: Int, b: Int, c: Int) -> Bool {
  any t in triangles { [(a, b, c), (b, c, a), (c, a, b)].has((t[0], t[1], t[2])) }
}

// Says that each two corners that share an edge are listed once, with the lower number first.
pub spec fn are_edges_of(edges: [(Int, Int)], triangles: [Triangle]) -> Bool {
  edges.all_distinct(edge => edge) and every a: Int {
    every b: Int { edges.has((a, b)) == (a < b and are_joined(triangles, a, b)) }
  }
}

// Says that the corners in use are exactly those from 0 to `count - 1`.
spec fn are_numbered(triangles: [Triangle], count: Int) -> Bool {
  (every t in triangles {
    every corner in t { 0 <= corner < count }
  })
    and every corner in 0..count {
      any t in triangles { t.has(corner) }
    }
}

// Says that each triangle has three different corners.
spec fn are_proper(triangles: [Triangle]) -> Bool {
  every t in triangles { t[0] != t[1] and t[1] != t[2] and t[2] != t[0] }
}

spec fn never_clash(triangles: [Triangle]) -> Bool {
  every first in 0..triangles.size {
    every second in 0..first {
      every edge: (Int, Int) {
        not (has_edge(triangles[first], edge) and has_edge(triangles[second], edge))
      }
    }
  }
}

spec fn are_oriented(triangles: [Triangle]) -> Bool {
  are_proper(triangles) and never_clash(triangles)
}

// Says that the marked corners share no edge with the others.
spec fn is_cut_off(is_marked: [Bool], triangles: [Triangle]) -> Bool {
  every a in 0..is_marked.size {
    every b in 0..is_marked.size {
      if are_joined(triangles, a, b) { is_marked[a] == is_marked[b] }
    }
  }
}

// Says that there's no way to part the corners into two groups with no edge between them.
spec fn is_one_piece(triangles: [Triangle], count: Int) -> Bool {
  every is_marked: List<Bool> {
    if is_marked.size == count and is_cut_off(is_marked, triangles) {
      every corner in 0..count { is_marked[corner] == is_marked[0] }
    }
  }
}

// Says that the edge has a triangle on its left, and none on its right.
pub spec fn is_open_side(triangles: [Triangle], from: Int, to: Int) -> Bool {
  has_side(triangles, from, to) and not has_side(triangles, to, from)
}

spec fn is_open_path(path: [Int], triangles: [Triangle]) -> Bool {
  path.all_distinct(corner => corner)
    and every at in 1..path.size { is_open_side(triangles, path[at - 1], path[at]) }
}

// Says that open sides lead through these corners in turn, once each, and back to the first.
spec fn is_rim(rim: [Int], triangles: [Triangle]) -> Bool {
  rim.size > 0
    and is_open_path(rim, triangles)
    and is_open_side(triangles, rim[rim.size - 1], rim[0])
}

// Says that each open side leads from a corner of the rim to the next one.
spec fn holds_every_open_side(rim: [Int], triangles: [Triangle]) -> Bool {
  every from: Int {
    every to: Int {
      if is_open_side(triangles, from, to) {
        any at in 0..rim.size {
          rim[at] == from and rim[if at + 1 < rim.size { at + 1 } else { 0 }] == to
        }
      }
    }
  }
}

// Says that each neighbor makes a triangle with the corner and the next, and none comes twice.
spec fn follows_triangles(fan: Fan, corner: Int, triangles: [Triangle]) -> Bool {
  around = fan.neighbors
  around.size > 0
    and around.all_distinct(neighbor => neighbor)
    and (every at in 1..around.size { has_triangle(triangles, corner, around[at - 1], around[at]) })
    and (not fan.is_closed or has_triangle(triangles, corner, around[around.size - 1], around[0]))
}

// The neighbors at which the fan's triangles start, going counterclockwise.
spec fn spokes(fan: Fan) -> [Int] {
  if fan.is_closed { fan.neighbors } else { fan.neighbors[..max(0, fan.neighbors.size - 1)] }
}

// Says that the fan has every triangle at the corner, in order.
spec fn is_fan_of(fan: Fan, corner: Int, triangles: [Triangle]) -> Bool {
  follows_triangles(fan, corner, triangles) and spokes(fan).size > 0 and every to: Int {
    if has_side(triangles, corner, to) { spokes(fan).has(to) }
  }
}

spec fn are_fans_of(fans: [Fan], triangles: [Triangle]) -> Bool {
  every corner, fan in fans { is_fan_of(fan, corner, triangles) }
}

spec fn are_sides_of(sides: Sides, triangles: [Triangle]) -> Bool {
  (every edge, at in sides { 0 <= at < triangles.size and has_edge(triangles[at], edge) })
    and every t in triangles {
      sides.has((t[0], t[1])) and sides.has((t[1], t[2])) and sides.has((t[2], t[0]))
    }
}

// Says that the corners, less the edges, plus the triangles make 1, as they do for a single piece
// with a single rim unless it has a handle. Each triangle has three edges, and each edge that isn't
// on the rim is in two triangles.
spec fn has_no_handle(corners: Int, triangles: Int, rim_edges: Int) -> Bool {
  twice_edges = 3 * triangles + rim_edges
  2 * corners - twice_edges + 2 * triangles == 2
}

spec fn are_apart(a: [Int], b: [Int]) -> Bool {
  every corner in a { not b.has(corner) }
}

// Says that the triangles make one sheet, with a single fan at each corner. Only then does a second
// rim mean a hole, or a break of Euler's formula a handle.
spec fn is_surface(triangles: [Triangle], fans: [Fan]) -> Bool {
  fans.size > 0
    and are_numbered(triangles, fans.size)
    and are_oriented(triangles)
    and are_fans_of(fans, triangles)
    and is_one_piece(triangles, fans.size)
}

// Says that the triangles have this fault, at the place that it names. Of a handle, it only says
// that there is one.
spec fn is_at_fault(triangles: [Triangle], error: PatternError) -> Bool {
  match error {
    :empty => triangles.is_empty()
    :negative_corner(at) => triangles.get(at) is some(t) and any corner in t { corner < 0 }
    :repeated_corner(at) => triangles.get(at) is some(t) and not t.all_distinct(corner => corner)
    :unused_corner(corner) => corner >= 0
      and (every t in triangles { not t.has(corner) })
      and any t in triangles {
        any other in t { other > corner }
      }
    :clash(first, second, edge) => 0 <= first < second < triangles.size
      and has_edge(triangles[first], edge)
      and has_edge(triangles[second], edge)
    :pinch(corner) => (any t in triangles { t.has(corner) })
      and every fan: Fan { not is_fan_of(fan, corner, triangles) }
    :separate_piece(corner) => any is_marked: List<Bool> {
      are_numbered(triangles, is_marked.size)
        and is_cut_off(is_marked, triangles)
        and 0 < corner < is_marked.size
        and is_marked[0]
        and not is_marked[corner]
    }
    :no_boundary => (any fans: List<Fan> { is_surface(triangles, fans) }) and every from: Int {
      every to: Int { not is_open_side(triangles, from, to) }
    }
    :hole(rim) => (any fans: List<Fan> { is_surface(triangles, fans) })
      and is_rim(rim, triangles)
      and any outside: List<Int> {
        is_rim(outside, triangles) and outside.size >= rim.size and are_apart(rim, outside)
      }
    :handle(_) => any fans: List<Fan> {
      any rim: List<Int> {
        is_surface(triangles, fans)
          and is_rim(rim, triangles)
          and holds_every_open_side(rim, triangles)
          and not has_no_handle(fans.size, triangles.size, rim.size)
      }
    }
  }
}
