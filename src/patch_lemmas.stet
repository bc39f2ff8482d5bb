// Facts about triangles that the proofs in pattern.stet use.

part of pattern

spec fn sides_from(sides: Sides, corner: Int) -> [(Int, Int)] {
  sides.keys().filter(side => side.0 == corner)
}

// One side of a triangle decides its third corner.
proof fn side_decides_triangle(triangles: [Triangle], a: Int, b: Int, c: Int, d: Int) {
  require are_oriented(triangles)

  claim if has_triangle(triangles, a, b, c) and has_triangle(triangles, a, b, d) { c == d }

  prove every i, t in triangles {
    every j, u in triangles {
      if has_edge(t, (a, b)) and has_edge(u, (a, b)) { i == j }
    }
  }
}

proof fn triangle_has_sides(triangles: [Triangle], a: Int, b: Int, c: Int) {
  require has_triangle(triangles, a, b, c)

  claim has_triangle(triangles, b, c, a) and has_triangle(triangles, c, a, b)
  claim has_side(triangles, a, b) and has_side(triangles, b, c) and has_side(triangles, c, a)
}

// The corner that's opposite a side.
spec fn apex(triangles: [Triangle], from: Int, to: Int) -> Int {
  opaque

  claim if has_side(triangles, from, to) { has_triangle(triangles, from, to, result) }

  t = triangles.first_where(t => has_edge(t, (from, to))) else return 0
  if (from, to) == (t[0], t[1]) { t[2] } else if (from, to) == (t[1], t[2]) { t[0] } else { t[1] }
}

// A walk around a corner can only meet itself where it started.
proof fn next_neighbor_is_new(triangles: [Triangle], corner: Int, around: [Int], next: Int) {
  require are_oriented(triangles), around.size > 0, around.all_distinct(neighbor => neighbor)
  require every at in 1..around.size { has_triangle(triangles, corner, around[at - 1], around[at]) }
  require has_triangle(triangles, corner, around[around.size - 1], next)

  claim every at in 1..around.size { around[at] != next } by {
    // Otherwise two triangles would share the side that leads from `next` back to the corner.
    triangle_has_sides(triangles, corner, around[at - 1], around[at])

    // This is the second of them.
    triangle_has_sides(triangles, corner, around[around.size - 1], next)

    // But a side belongs to only one triangle.
    side_decides_triangle(triangles, next, corner, around[at - 1], around[around.size - 1])
  }
}

// A fan with as many triangles as its corner has can't have left one out.
proof fn full_count_is_whole_fan(triangles: [Triangle], sides: Sides, corner: Int, fan: Fan) {
  require are_sides_of(sides, triangles), follows_triangles(fan, corner, triangles)
  require spokes(fan).size == sides_from(sides, corner).size > 0

  claim is_fan_of(fan, corner, triangles)

  prove every at, to in spokes(fan) { has_side(triangles, corner, to) } by {
    prove at + 1 == fan.neighbors.size or has_triangle(triangles, corner, to, fan.neighbors[at + 1])
  }

  prove every to in spokes(fan) { sides_from(sides, corner).has((corner, to)) }

  pigeonhole(spokes(fan), to => (corner, to), sides_from(sides, corner))
  prove every to: Int {
    if has_side(triangles, corner, to) { spokes(fan).has(to) }
  } by {
    prove sides_from(sides, corner).has((corner, to))
  }
}

// Each neighbor has a side that leads to it, but for an open fan's last, and one that leads back,
// but for an open fan's first. No other corner has either.
proof fn sides_of_fan(triangles: [Triangle], corner: Int, fan: Fan, other: Int) {
  require are_oriented(triangles), is_fan_of(fan, corner, triangles)

  spec around = fan.neighbors
  claim has_side(triangles, corner, other)
    == (around.has(other) and (fan.is_closed or other != around[around.size - 1]))
  claim has_side(triangles, other, corner)
    == (around.has(other) and (fan.is_closed or other != around[0]))

  last = around.size - 1
  if around.find(other) is some(at) {
    if at < last { triangle_has_sides(triangles, corner, other, around[at + 1]) }
  }

  if has_side(triangles, other, corner) {
    before = apex(triangles, other, corner)
    triangle_has_sides(triangles, other, corner, before)
    if spokes(fan).find(before) is some(at) {
      side_decides_triangle(
        triangles,
        corner,
        before,
        other,
        around[if at == last { 0 } else { at + 1 }],
      )
    }
  }
}

// Says that no parting of the corners separates corner 0 from one that has a parent.
spec fn are_in_first_piece(parents: [Int?], triangles: [Triangle]) -> Bool {
  every is_marked: List<Bool> {
    if is_marked.size == parents.size and is_cut_off(is_marked, triangles) {
      every corner, parent in parents { parent is none or is_marked[corner] == is_marked[0] }
    }
  }
}

// An open side leaves each open fan at its first neighbor, and enters it from its last.
proof fn open_side_of_fan(triangles: [Triangle], fans: [Fan], from: Int, to: Int) {
  require are_numbered(triangles, fans.size), are_oriented(triangles), are_fans_of(fans, triangles)

  claim is_open_side(triangles, from, to)
    == (0 <= from < fans.size and not fans[from].is_closed and fans[from].neighbors.first() == to)
  claim is_open_side(triangles, from, to)
    == (0 <= to < fans.size and not fans[to].is_closed and fans[to].neighbors.last() == from)

  if 0 <= from < fans.size { sides_of_fan(triangles, from, fans[from], to) }
  if 0 <= to < fans.size { sides_of_fan(triangles, to, fans[to], from) }
}

// A walk along open sides can only meet itself where it started.
proof fn next_on_rim_is_new(triangles: [Triangle], fans: [Fan], path: [Int], next: Int) {
  require are_numbered(triangles, fans.size), are_oriented(triangles), are_fans_of(fans, triangles)
  require path.size > 0,
    is_open_path(path, triangles),
    is_open_side(triangles, path[path.size - 1], next)

  claim every at in 1..path.size { path[at] != next } by {
    open_side_of_fan(triangles, fans, path[at - 1], path[at])
    open_side_of_fan(triangles, fans, path[path.size - 1], next)
  }
}

// A rim that passes every open fan leaves out no open side.
proof fn rim_of_every_open_fan(triangles: [Triangle], fans: [Fan], rim: [Int]) {
  require are_numbered(triangles, fans.size), are_oriented(triangles), are_fans_of(fans, triangles)
  require is_rim(rim, triangles), every corner, fan in fans { fan.is_closed or rim.has(corner) }

  claim holds_every_open_side(rim, triangles)

  prove every from: Int {
    every to: Int {
      if is_open_side(triangles, from, to) {
        any at in 0..rim.size {
          rim[at] == from and rim[if at + 1 < rim.size { at + 1 } else { 0 }] == to
        }
      }
    }
  } by {
    open_side_of_fan(triangles, fans, from, to)
    if rim.find(from) is some(at) {
      open_side_of_fan(triangles, fans, from, rim[if at + 1 < rim.size { at + 1 } else { 0 }])
    }
  }
}

proof fn rim_has_open_fans(triangles: [Triangle], fans: [Fan], rim: [Int], corner: Int) {
  require are_numbered(triangles, fans.size), are_oriented(triangles), are_fans_of(fans, triangles)
  require is_rim(rim, triangles), holds_every_open_side(rim, triangles)

  claim rim.has(corner) == (0 <= corner < fans.size and not fans[corner].is_closed)

  if 0 <= corner < fans.size {
    open_side_of_fan(triangles, fans, corner, fans[corner].neighbors[0])
  }

  if rim.find(corner) is some(at) {
    open_side_of_fan(triangles, fans, corner, rim[if at + 1 < rim.size { at + 1 } else { 0 }])
  }
}

proof fn sides_are_keys(triangles: [Triangle], sides: Sides, a: Int, b: Int) {
  require are_sides_of(sides, triangles)

  claim sides.has((a, b)) == has_side(triangles, a, b)
  claim sides.has((b, a)) == has_side(triangles, b, a)
}

proof fn whole_fan_has_full_count(triangles: [Triangle], sides: Sides, corner: Int, fan: Fan) {
  require are_sides_of(sides, triangles), are_oriented(triangles), is_fan_of(fan, corner, triangles)

  claim spokes(fan).size == sides_from(sides, corner).size

  prove every to in spokes(fan) { sides_from(sides, corner).has((corner, to)) } by {
    sides_of_fan(triangles, corner, fan, to)
    sides_are_keys(triangles, sides, corner, to)
  }

  pigeonhole(spokes(fan), to => (corner, to), sides_from(sides, corner))
  prove every side in sides_from(sides, corner) { spokes(fan).has(side.1) } by {
    sides_are_keys(triangles, sides, corner, side.1)
  }

  pigeonhole(sides_from(sides, corner), side => side.1, spokes(fan))
}

// Says that the walk went on until it closed, or ran out of triangles.
spec fn is_finished_walk(walk: Fan, corner: Int, triangles: [Triangle]) -> Bool {
  follows_triangles(walk, corner, triangles)
    and (walk.is_closed or not has_side(triangles, corner, walk.neighbors[walk.neighbors.size - 1]))
}

proof fn walk_goes_on(triangles: [Triangle], corner: Int, walk: Fan, from: Int, to: Int) {
  require are_oriented(triangles), is_finished_walk(walk, corner, triangles)
  require walk.neighbors.has(from), has_triangle(triangles, corner, from, to)

  claim walk.neighbors.has(to)

  // The walk's own next step is across the only triangle that has this side.
  if walk.neighbors.find(from) is some(at) {
    next = walk.neighbors[if at + 1 < walk.neighbors.size { at + 1 } else { 0 }]
    side_decides_triangle(triangles, corner, from, to, next)
  }
}

proof fn walk_follows_fan(
  triangles: [Triangle],
  corner: Int,
  walk: Fan,
  fan: Fan,
  from: Int,
  to: Int,
) {
  require are_oriented(triangles),
    is_finished_walk(walk, corner, triangles),
    follows_triangles(fan, corner, triangles)
  require 0 <= from <= to < fan.neighbors.size, walk.neighbors.has(fan.neighbors[from])
  decreases to - from

  claim walk.neighbors.has(fan.neighbors[to])

  if from < to {
    walk_follows_fan(triangles, corner, walk, fan, from, to - 1)
    walk_goes_on(triangles, corner, walk, fan.neighbors[to - 1], fan.neighbors[to])
  }
}

// If a corner has a fan at all, a walk that starts at an open side, where there is one, finds it.
proof fn walk_finds_whole_fan(triangles: [Triangle], corner: Int, walk: Fan, fan: Fan) {
  require are_oriented(triangles),
    is_finished_walk(walk, corner, triangles),
    is_fan_of(fan, corner, triangles)
  require has_side(triangles, corner, walk.neighbors[0])
  require fan.is_closed or is_open_side(triangles, corner, walk.neighbors[0])

  claim is_fan_of(walk, corner, triangles)

  last = fan.neighbors.size - 1
  sides_of_fan(triangles, corner, fan, walk.neighbors[0])
  if fan.is_closed and fan.neighbors.find(walk.neighbors[0]) is some(at) {
    walk_follows_fan(triangles, corner, walk, fan, at, last)
    walk_goes_on(triangles, corner, walk, fan.neighbors[last], fan.neighbors[0])
  }

  prove every at, neighbor in fan.neighbors { walk.neighbors.has(neighbor) } by {
    walk_follows_fan(triangles, corner, walk, fan, 0, at)
  }
}

spec fn has_parents(corners: [Int], parents: [Int?]) -> Bool {
  every corner in corners { 0 <= corner < parents.size and parents[corner] is not none }
}

// Once the search has ended, any corner that it didn't reach is in another piece.
proof fn reached_corners_are_cut_off(triangles: [Triangle], fans: [Fan], parents: [Int?]) {
  require are_numbered(triangles, fans.size), are_oriented(triangles), are_fans_of(fans, triangles)
  require parents.size == fans.size, 0 < fans.size <= 1 << 48, parents[0] is not none
  require every corner, parent in parents {
    parent is none or has_parents(fans[corner].neighbors, parents)
  }

  claim every corner, parent in parents {
    parent is not none or is_at_fault(triangles, :separate_piece(corner))
  }

  is_marked = parents.map(parent => parent is not none)
  prove every a in 0..fans.size {
    every b in 0..fans.size {
      if are_joined(triangles, a, b) { is_marked[a] == is_marked[b] }
    }
  } by {
    sides_of_fan(triangles, a, fans[a], b)
    sides_of_fan(triangles, b, fans[b], a)
  }
}

// A rim that has one corner of another has those that follow, and then the other's first.
proof fn rim_follows_rim(triangles: [Triangle], fans: [Fan], rim: [Int], other: [Int], from: Int) {
  require are_numbered(triangles, fans.size), are_oriented(triangles), are_fans_of(fans, triangles)
  require is_rim(rim, triangles),
    is_rim(other, triangles),
    0 <= from < rim.size,
    other.has(rim[from])
  decreases rim.size - from

  claim other.has(rim[0])

  open_side_of_fan(triangles, fans, rim[from], rim[if from + 1 < rim.size { from + 1 } else { 0 }])
  if other.find(rim[from]) is some(at) {
    open_side_of_fan(
      triangles,
      fans,
      rim[from],
      other[if at + 1 < other.size { at + 1 } else { 0 }],
    )
  }

  if from + 1 < rim.size { rim_follows_rim(triangles, fans, rim, other, from + 1) }
}

proof fn rims_are_apart(triangles: [Triangle], fans: [Fan], rim: [Int], other: [Int]) {
  require are_numbered(triangles, fans.size), are_oriented(triangles), are_fans_of(fans, triangles)
  require is_rim(rim, triangles), is_rim(other, triangles), not other.has(rim[0])

  claim every at, corner in rim { not other.has(corner) } by {
    if other.has(corner) { rim_follows_rim(triangles, fans, rim, other, at) }
  }
}

// The open sides are the edges that lead from each corner of the boundary to its first neighbor.
pub proof fn open_side_is_on_boundary(pattern: Pattern, from: Int, to: Int) {
  claim is_open_side(pattern.triangles, from, to)
    == (pattern.boundary.has(from) and pattern.neighbors(from)[0] == to)
  claim if is_open_side(pattern.triangles, from, to) { pattern.boundary.has(to) }

  open_side_of_fan(pattern.triangles, pattern.fans, from, to)
  rim_has_open_fans(pattern.triangles, pattern.fans, pattern.boundary, from)
}
