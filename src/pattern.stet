// Reads a list of triangles as a contact pattern, and refuses one that isn't a single patch.

part patch, patch_lemmas

import graph { UnionFind }

// Three corners in counterclockwise order. Corners are numbered from 0.
pub type Triangle = [Int; 3]

// Why a list of triangles isn't a pattern, and where. A triangle is named by its position.
pub type PatternError =
  | empty
  | negative_corner(triangle: Int)
  | repeated_corner(triangle: Int)
  | unused_corner(corner: Int)
  | clash(first: Int, second: Int, edge: (Int, Int))
  | pinch(corner: Int)
  | separate_piece(corner: Int)
  | no_boundary
  | hole(rim: List<Int>)
  | handle(ring: List<Int>)

PatternError is Shown {
  fn text(self) -> Text {
    match self {
      :empty => "the pattern has no triangles"
      :negative_corner(triangle) => "triangle {triangle} has a negative corner"
      :repeated_corner(triangle) => "triangle {triangle} names the same corner twice"
      :unused_corner(corner) => "corner {corner} is in no triangle"
      :clash(first, second, (from, to)) => "triangles {first} and {second} both lie to the left of the edge from {from} to {to}, so one is reversed or extra"
      :pinch(corner) => "the triangles at corner {corner} don't form a single fan"
      :separate_piece(corner) => "corner {corner} isn't connected to corner 0"
      :no_boundary => "the triangles form a closed surface, with no boundary"
      :hole(rim) => "the corners {rim} surround a hole"
      :handle(ring) =>
        "the ring of corners {ring} goes around a handle, so the patch can't lie flat"
    }
  }
}

pub type Pattern {
  pub readonly triangles: List<Triangle>,
  pub readonly corner_count: Size,
  // The corners of the boundary, counterclockwise from the one with the lowest number.
  pub readonly boundary: List<Int>,
  fans: List<Fan>,
}
  claim are_numbered(@triangles, @corner_count) and are_oriented(@triangles)
  claim @fans.size == @corner_count and are_fans_of(@fans, @triangles)
  claim is_one_piece(@triangles, @corner_count)
  claim every corner in @boundary { 0 <= corner < @corner_count }
  claim is_rim(@boundary, @triangles) and holds_every_open_side(@boundary, @triangles)
  claim has_no_handle(@corner_count, @triangles.size, @boundary.size)

// The neighbors of one corner, counterclockwise. The fan is closed if the last touches the first
// across a triangle of this corner's.
type Fan { neighbors: List<Int>, is_closed: Bool }

// For each edge and direction, the position of the triangle that lies to its left.
type Sides = Map<(Int, Int), Int>

pub fn Pattern.new(triangles: [Triangle]) -> Pattern fails PatternError {
  claim if succeeds { result.triangles == triangles }
  claim if fails PatternError(error) { is_at_fault(triangles, error) }

  corner_count = count_corners(triangles)
  sides = find_sides(triangles)
  fans = find_fans(triangles, sides, corner_count)
  parents = spanning_tree(fans, proof_only(triangles))
  boundary = find_boundary(fans, proof_only(triangles))

  // This is Euler's formula, where each triangle has three edges and shares all but the rim's.
  if 2 * corner_count != triangles.size + boundary.size + 2 {
    ring =
      find_handle(sides, triangles.size, parents) else panic("only a handle breaks the formula")
    fail :handle(ring)
  }

  Pattern { triangles, corner_count, boundary, fans }
}

// The corners that this one touches, counterclockwise. On the boundary, the first is the next
// corner along it, and the last is the previous one.
pub fn Pattern.neighbors(self, corner: Int) -> [Int] {
  require 0 <= corner < @corner_count

  // It has each corner that shares an edge with this one, once, in the order of the triangles.
  claim every other: Int { result.has(other) == are_joined(@triangles, corner, other) } by {
    sides_of_fan(@triangles, corner, @fans[corner], other)
  }

  claim result.all_distinct(other => other)
  claim every at in 1..result.size { has_triangle(@triangles, corner, result[at - 1], result[at]) }

  // It closes around an inner corner, and otherwise runs from one open side to another.
  claim result.size > 0
  claim if @is_inner(corner) {
    has_triangle(@triangles, corner, result[result.size - 1], result[0])
  } else {
    is_open_side(@triangles, corner, result[0])
      and is_open_side(@triangles, result[result.size - 1], corner)
  } by {
    open_side_of_fan(@triangles, @fans, corner, result[0])
  }

  @fans[corner].neighbors
}

pub fn Pattern.is_inner(self, corner: Int) -> Bool {
  require 0 <= corner < @corner_count

  claim result == not @boundary.has(corner)

  proof rim_has_open_fans(@triangles, @fans, @boundary, corner)
  @fans[corner].is_closed
}

pub fn Pattern.triangle_count_at(self, corner: Int) -> Int {
  require 0 <= corner < @corner_count

  claim result == @neighbors(corner).size - if @is_inner(corner) { 0 } else { 1 }

  @fans[corner].triangle_count()
}

// Each pair of corners that touch, once, with the lower number first.
pub fn Pattern.edges(self) -> List<(Int, Int)> {
  claim are_edges_of(result, @triangles)

  var edges = List<(Int, Int)>()
  for corner, fan in @fans {
    invariant every a: Int {
      every b: Int {
        edges.has((a, b)) == (0 <= a < corner and a < b and @fans[a].neighbors.has(b))
      }
    }

    for at, neighbor in fan.neighbors {
      invariant edges.all_distinct(edge => edge)
      invariant every a: Int {
        every b: Int {
          edges.has((a, b))
            == (0 <= a <= corner
              and a < b
              and if a < corner { @fans[a].neighbors.has(b) } else { fan.neighbors[..at].has(b) })
        }
      }

      if corner < neighbor { edges.push((corner, neighbor)) }
    }
  }

  prove every a: Int {
    every b: Int {
      edges.has((a, b)) == (a < b and are_joined(@triangles, a, b))
    }
  } by {
    if 0 <= a < @corner_count { sides_of_fan(@triangles, a, @fans[a], b) }
  }

  edges
}

fn count_corners(triangles: [Triangle]) -> Size fails PatternError {
  claim if fails PatternError(error) { is_at_fault(triangles, error) }
  claim if succeeds {
    result > 0 and are_numbered(triangles, result) and are_proper(triangles)
  }

  if triangles.is_empty() { fail :empty }

  var used = Set<Int>()
  for at, [a, b, c] in triangles {
    invariant every t in triangles[..at] {
      every corner in t { used.has(corner) }
    }

    invariant every corner in used {
      any t in triangles { t.has(corner) }
    }

    if a < 0 or b < 0 or c < 0 { fail :negative_corner(at) }
    if a == b or b == c or c == a { fail :repeated_corner(at) }
    used.extend([a, b, c])
  }

  for corner in 0..used.size {
    if not used.has(corner) {
      // The set has too many numbers for all of them to be lower.
      proof if used.all(other => 0 <= other < corner) {
        pigeonhole_in_range(used.keys(), other => other, 0, corner)
      }

      fail :unused_corner(corner)
    }
  }

  // Those numbers fill the set, so it has no others.
  proof pigeonhole(range_list(0, used.size), corner => corner, used.keys())
  used.size
}

fn find_sides(triangles: [Triangle]) -> Sides fails PatternError {
  proved require are_proper(triangles)

  claim if fails PatternError(error) { is_at_fault(triangles, error) }
  claim if succeeds { never_clash(triangles) }
  claim if succeeds { are_sides_of(result, triangles) }

  var sides = Sides()
  for at, [a, b, c] in triangles {
    // These spell out a proof that the prover only sometimes finds by itself.
    invariant are_sides_of(sides, triangles[..at]) and never_clash(triangles[..at])

    spec before = sides
    for done, edge in [(a, b), (b, c), (c, a)] {
      // Each of the triangle's edges so far was new, and nothing else has changed.
      invariant every other: (Int, Int) {
        is_added = (done > 0 and other == (a, b))
          or (done > 1 and other == (b, c))
          or (done > 2 and other == (c, a))
        if is_added {
          sides.get(other) == at and not before.has(other)
        } else {
          sides.get(other) == before.get(other)
        }
      }

      if sides.get(edge) is some(first) { fail :clash(first, at, edge) }
      sides[edge] = at
    }
  }

  sides
}

fn find_fans(triangles: [Triangle], sides: Sides, corner_count: Size) -> List<Fan>
    fails PatternError {
  proved require are_sides_of(sides, triangles), are_oriented(triangles)

  claim if succeeds {
    result.size == corner_count and are_fans_of(result, triangles)
  }

  claim if fails PatternError(error) { is_at_fault(triangles, error) }

  // An open fan has to be walked from its end, and a closed one can be walked from anywhere.
  var starts: List<Int?> = List.filled(corner_count, none)
  var triangle_counts = List.filled(corner_count, 0)
  for (from, to), _ in sides {
    triangle_counts[from] += 1
    if starts[from] is none or not sides.has((to, from)) { starts[from] = to }
  }

  prove every corner in 0..corner_count {
    triangle_counts[corner] == sides_from(sides, corner).size
  }

  prove every corner, start in starts {
    if start is some(to) { sides.has((corner, to)) }
  }

  prove every (from, to), _ in sides {
    sides.has((to, from)) or (starts[from] is some(start) and not sides.has((start, from)))
  }

  var fans = List<Fan>()
  for corner, start in starts {
    invariant fans.size == corner and are_fans_of(fans, triangles)

    fan = walk_fan(triangles, sides, corner, start else panic("every corner is in a triangle"))
    if fan.triangle_count() != triangle_counts[corner] {
      prove every whole: Fan { not is_fan_of(whole, corner, triangles) } by {
        if is_fan_of(whole, corner, triangles) {
          sides_of_fan(triangles, corner, whole, whole.neighbors[0])
          sides_are_keys(triangles, sides, corner, whole.neighbors[0])
          sides_are_keys(triangles, sides, corner, fan.neighbors[0])
          walk_finds_whole_fan(triangles, corner, fan, whole)
          whole_fan_has_full_count(triangles, sides, corner, fan)
        }
      }

      fail :pinch(corner)
    }

    proof full_count_is_whole_fan(triangles, sides, corner, fan)
    fans.push(fan)
  }

  fans
}

fn walk_fan(triangles: [Triangle], sides: Sides, corner: Int, start: Int) -> Fan {
  proved require are_sides_of(sides, triangles), are_oriented(triangles)

  claim follows_triangles(result, corner, triangles) and result.neighbors[0] == start
  claim result.is_closed
    or not has_side(triangles, corner, result.neighbors[result.neighbors.size - 1])

  var neighbors: List<Int> = [start], latest = start
  while sides.get((corner, latest)) is some(at) {
    invariant neighbors.size > 0
      and neighbors[0] == start
      and neighbors[neighbors.size - 1] == latest

    invariant follows_triangles(Fan { neighbors, is_closed: false }, corner, triangles)

    [a, b, c] = triangles[at]
    latest = if (corner, latest) == (a, b) { c } else if (corner, latest) == (b, c) { a } else { b }
    if latest == start { return Fan { neighbors, is_closed: true } }
    proof next_neighbor_is_new(triangles, corner, neighbors, latest)
    neighbors.push(latest)
  }

  Fan { neighbors, is_closed: false }
}

fn Fan.triangle_count(self) -> Int {
  if @is_closed { @neighbors.size } else { @neighbors.size - 1 }
}

// Returns the next corner on a path from each corner to corner 0, which is its own parent.
fn spanning_tree(fans: [Fan], triangles: ProofOnly<List<Triangle>>) -> List<Int>
    fails PatternError {
  proved require are_numbered(triangles, fans.size),
    are_oriented(triangles),
    are_fans_of(fans, triangles)

  claim if succeeds { is_one_piece(triangles, fans.size) }
  claim if fails PatternError(error) { is_at_fault(triangles, error) }

  var parents: List<Int?> = List.filled(fans.size, none), queue = Deque<Int>()
  parents[0] = 0
  queue.push_back(0)
  while queue.pop_front() is some(corner) {
    invariant every done, parent in parents {
      parent is none or queue.items().has(done) or has_parents(fans[done].neighbors, parents)
    }

    invariant every waiting in queue { 0 <= waiting < fans.size and parents[waiting] is not none }

    for at, neighbor in fans[corner].neighbors {
      invariant every done, parent in parents {
        parent is none
          or done == corner
          or queue.items().has(done)
          or has_parents(fans[done].neighbors, parents)
      }

      invariant has_parents(fans[corner].neighbors[..at], parents)
      invariant are_in_first_piece(parents, triangles)

      proof sides_of_fan(triangles, corner, fans[corner], neighbor)
      if parents[neighbor] is none {
        parents[neighbor] = corner
        queue.push_back(neighbor)
      }
    }
  }

  proof reached_corners_are_cut_off(triangles, fans, parents)

  var reached = List<Int>()
  for corner, parent in parents { reached.push(parent else fail :separate_piece(corner)) }
  reached
}

fn find_boundary(fans: [Fan], triangles: ProofOnly<List<Triangle>>) -> List<Int>
    fails PatternError {
  proved require is_surface(triangles, fans)

  claim if succeeds {
    is_rim(result, triangles) and holds_every_open_side(result, triangles)
  }

  claim if fails PatternError(error) { is_at_fault(triangles, error) }

  var rims = List<List<Int>>(), is_seen = List.filled(fans.size, false)
  for start, fan in fans {
    invariant is_seen.size == fans.size
    invariant every rim in rims { is_rim(rim, triangles) }
    invariant every rim in rims {
      every corner in rim { 0 <= corner < fans.size and is_seen[corner] }
    }

    invariant every i in 0..rims.size {
      every j in 0..i { are_apart(rims[i], rims[j]) }
    }

    invariant every corner in 0..fans.size {
      if is_seen[corner] {
        any rim in rims { rim.has(corner) }
      }
    }

    invariant every corner in 0..start { fans[corner].is_closed or is_seen[corner] }

    if fan.is_closed or is_seen[start] { continue }

    rim = walk_rim(fans, start, triangles)
    prove every other in rims { are_apart(rim, other) } by {
      rims_are_apart(triangles, fans, rim, other)
    }

    for corner in rim { is_seen[corner] = true }
    rims.push(rim)
  }

  // Triangles alone don't say which rim is the outside, so the longest is taken to be.
  spec unsorted = rims
  rims.sort_by(rim => -rim.size)
  if rims.size > 1 {
    proof permutation_all_pairs(rims, unsorted, (a, b) => are_apart(a, b))
    prove are_apart(rims[1], rims[0])
    prove rims[0].size >= rims[1].size
    prove is_rim(rims[0], triangles) and is_rim(rims[1], triangles)
    fail :hole(rims[1])
  }

  if rims.is_empty() {
    prove every from: Int {
      every to: Int { not is_open_side(triangles, from, to) }
    } by {
      open_side_of_fan(triangles, fans, from, to)
    }
  }

  boundary = rims.pop() else fail :no_boundary
  proof rim_of_every_open_fan(triangles, fans, boundary)
  boundary
}

fn walk_rim(fans: [Fan], start: Int, triangles: ProofOnly<List<Triangle>>) -> List<Int> {
  proved require are_numbered(triangles, fans.size),
    are_oriented(triangles),
    are_fans_of(fans, triangles)
  proved require 0 <= start < fans.size and not fans[start].is_closed

  claim is_rim(result, triangles) and result[0] == start

  var rim: List<Int> = [start], corner = start
  loop {
    invariant rim.size > 0 and rim[0] == start and rim[rim.size - 1] == corner
    invariant 0 <= corner < fans.size and not fans[corner].is_closed

    // No corner comes twice, so the walk has to get back to its start.
    invariant is_open_path(rim, triangles)

    next = fans[corner].neighbors[0]
    proof open_side_of_fan(triangles, fans, corner, next)
    if next == start { return rim }
    proof next_on_rim_is_new(triangles, fans, rim, next)
    rim.push(next)
    corner = next
  }
}

// Returns a ring of corners that doesn't cut the surface in two, if there is one.
//
// Each edge that's outside the spanning tree joins the faces on its two sides, where the outside
// counts as a face. On a flat patch they're never joined already. If they are, there's a way from
// one side of that edge to the other that doesn't cross the ring which it makes with the tree.
fn find_handle(sides: Sides, triangle_count: Size, parents: [Int]) -> List<Int>? {
  var faces = UnionFind()
  for (from, to), left in sides {
    if parents[from] == to or parents[to] == from { continue }

    right = sides.get((to, from)) else triangle_count
    if left < right and not faces.union(left, right) { return path_between(parents, from, to) }
  }

  none
}

fn path_between(parents: [Int], from: Int, to: Int) -> List<Int> {
  up = path_to_root(parents, from)
  down = path_to_root(parents, to).reversed()
  var shared = 1
  while shared < min(up.size, down.size) and up[up.size - 1 - shared] == down[shared] {
    shared += 1
  }

  up[..up.size - shared] + down[shared - 1..]
}

fn path_to_root(parents: [Int], start: Int) -> List<Int> {
  var path: List<Int> = [start], corner = start
  while corner != 0 {
    corner = parents[corner]
    path.push(corner)
  }

  path
}
