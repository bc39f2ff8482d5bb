import random
import ./samples { flower, grid }

test "neighbors are listed counterclockwise" {
  pattern = Pattern(flower(5))
  expect pattern.corner_count == 6
  expect pattern.is_inner(0) and pattern.neighbors(0) == [1, 2, 3, 4, 5]
  expect not pattern.is_inner(1) and pattern.neighbors(1) == [2, 0, 5]
  expect Pattern(grid(2, 2)).neighbors(4) == [3, 1, 2, 5, 7, 6]
}

test "a badly numbered corner is refused" {
  expect Pattern([]) fails :empty
  expect Pattern([[0, 1, 2], [2, 1, -1]]) fails :negative_corner(1)
  expect Pattern([[0, 1, 2], [2, 1, 2]]) fails :repeated_corner(1)
  expect Pattern([[1, 2, 3]]) fails :unused_corner(0)
  expect Pattern([[0, 1, Int.max_value()]]) fails :unused_corner(2)
}

test "a reversed, repeated or third triangle on an edge is refused" {
  expect Pattern([[0, 1, 2], [1, 2, 3]]) fails :clash(0, 1, (1, 2))
  expect Pattern([[0, 1, 2], [1, 2, 0]]) fails :clash(0, 1, (1, 2))
  expect Pattern([[0, 1, 2], [1, 0, 3], [1, 0, 4]]) fails :clash(1, 2, (1, 0))
}

test "fans that meet only at a corner are refused" {
  expect Pattern([[0, 1, 2], [2, 3, 4]]) fails :pinch(2)
  expect Pattern(flower(3) + [[0, 4, 5]]) fails :pinch(0)
  expect Pattern(flower(3) + [[0, 4, 5], [0, 5, 6], [0, 6, 4]]) fails :pinch(0)
}

test "the boundary runs counterclockwise from its lowest corner" {
  expect Pattern([[2, 0, 1]]).boundary == [0, 1, 2]
  expect Pattern(flower(4)).boundary == [1, 2, 3, 4]
  expect Pattern(grid(2, 2)).boundary == [0, 1, 2, 5, 8, 7, 6, 3]
}

test "a second piece, a hole and a closed surface are refused" {
  expect Pattern([[0, 1, 2], [3, 4, 5]]) fails :separate_piece(3)
  expect Pattern(grid(3, 3).filter(triangle => triangle != [5, 6, 9])) fails :hole([5, 9, 6])
  expect Pattern(flower(3) + [[1, 3, 2]]) fails :no_boundary
  expect Pattern([[0, 1, 2], [0, 2, 1]]) fails :no_boundary
}

test "a strip with a twist is refused" {
  expect Pattern([[0, 1, 2], [2, 1, 3], [2, 3, 4], [4, 3, 0], [4, 0, 1]]) fails :clash(0, 4, (0, 1))
}

// A grid whose opposite sides are glued together.
fn torus(width: Int) -> List<Triangle> {
  grid(width, width).map(([a, b, c]) => [glued(a, width), glued(b, width), glued(c, width)])
}

fn glued(corner: Int, width: Int) -> Int {
  corner / (width + 1) % width * width + corner % (width + 1) % width
}

test "a torus with one opening is refused for its handle" {
  var triangles = torus(4)
  _ = triangles.remove(each(0..32))
  expect Pattern(triangles) fails :handle(_)
  expect agrees_with_model(triangles)
}

// The model: a patch is what can be built from one triangle by laying others against its outline,
// each along one edge with a new corner, or along two edges so as to close a corner.
fn is_patch(triangles: [Triangle]) -> Bool {
  first = triangles.first() else return false
  var laid: List<Triangle> = [first], waiting = copy triangles[1..]
  while waiting.find_where(triangle => fits(laid, triangle)) is some(at) {
    laid.push(waiting.remove(at))
  }

  corners = Set.of(laid.flat_map(triangle => triangle))
  waiting.is_empty() and Set.of(first).size == 3 and corners.all(c => 0 <= c < corners.size)
}

fn fits(laid: [Triangle], triangle: Triangle) -> Bool {
  if edges_of(triangle).any(((from, to)) => from == to or has_side(laid, from, to)) { return false }

  shared_edges = edges_of(triangle).count(((from, to)) => has_side(laid, to, from))
  new_corners = triangle.count(corner => not laid.any(other => other.has(corner)))
  shared_edges == 2 or (shared_edges == 1 and new_corners == 1)
}

fn edges_of(triangle: Triangle) -> List<(Int, Int)> {
  List.filled_by(3, i => (triangle[i], triangle[(i + 1) % 3]))
}

fn has_side(triangles: [Triangle], from: Int, to: Int) -> Bool {
  triangles.any(triangle => edges_of(triangle).has((from, to)))
}

fn ring_edges(ring: [Int]) -> List<(Int, Int)> {
  List.filled_by(ring.size, i => (ring[i], ring[(i + 1) % ring.size]))
}

fn open_sides(triangles: [Triangle]) -> List<(Int, Int)> {
  triangles.flat_map(edges_of).filter(((from, to)) => not has_side(triangles, to, from))
}

// The triangles that can be reached from the first, by steps between two that `are_joined`.
fn spread(triangles: [Triangle], are_joined: fn(Triangle, Triangle) -> Bool) -> List<Triangle> {
  var reached: List<Triangle> = [triangles[0]], waiting = copy triangles[1..]
  while waiting.find_where(a => reached.any(b => are_joined(a, b))) is some(at) {
    reached.push(waiting.remove(at))
  }

  reached
}

fn share_edge_outside(a: Triangle, b: Triangle, cut: [(Int, Int)]) -> Bool {
  edges_of(a).any(((x, y)) => has_side([b], y, x) and not cut.has((x, y)) and not cut.has((y, x)))
}

fn is_really_at_fault(triangles: [Triangle], error: PatternError) -> Bool {
  open = open_sides(triangles)
  match error {
    :empty => triangles.is_empty()
    :negative_corner(at) => triangles[at].any(corner => corner < 0)
    :repeated_corner(at) => Set.of(triangles[at]).size < 3
    :unused_corner(corner) =>
      triangles.all(t => not t.has(corner)) and triangles.any(t => t.any(other => other > corner))
    :clash(first, second, edge) =>
      first != second and [first, second].all(at => edges_of(triangles[at]).has(edge))
    :pinch(corner) => {
      around = triangles.filter(triangle => triangle.has(corner))
      spread(around, (a, b) => share_edge_outside(a, b, [])).size < around.size
    }
    :separate_piece(corner) => {
      piece = spread(triangles.sorted_by(t => not t.has(0)), (a, b) => a.any(c => b.has(c)))
      triangles.any(t => t.has(corner)) and piece.all(t => not t.has(corner))
    }
    :no_boundary => open.is_empty()
    :hole(rim) => 3 <= rim.size <= open.size / 2 and ring_edges(rim).all(edge => open.has(edge))
    :handle(ring) => {
      cut = ring_edges(ring)
      is_ring = cut.all(((x, y)) => has_side(triangles, x, y) or has_side(triangles, y, x))

      // The outside counts as a face, which joins the triangles that border on it.
      doors = open.filter(((x, y)) => not cut.has((x, y)) and not cut.has((y, x)))
      one_side = spread(triangles, (a, b) => {
        share_edge_outside(a, b, cut) or [a, b].all(t => edges_of(t).any(edge => doors.has(edge)))
      })

      is_whole = one_side.size == triangles.size and not doors.is_empty()
      is_ring and ring.size == Set.of(ring).size >= 3 and is_whole
    }
  }
}

fn agrees_with_model(triangles: [Triangle]) -> Bool {
  pattern = Pattern(triangles) catch error {
    return not is_patch(triangles) and is_really_at_fault(triangles, error)
  }

  // The fans have to hold each triangle once at each of its corners, and nothing else.
  var from_fans = List<(Int, Int, Int)>()
  for corner in 0..pattern.corner_count {
    var pairs = ring_edges(pattern.neighbors(corner))
    if not pattern.is_inner(corner) { _ = pairs.pop() }
    for (a, b) in pairs { from_fans.push((corner, a, b)) }
  }

  given = triangles.flat_map(([a, b, c]) => [(a, b, c), (b, c, a), (c, a, b)])
  is_patch(triangles)
    and from_fans.sorted() == given.sorted()
    and ring_edges(pattern.boundary).sorted() == open_sides(triangles).sorted()
}

// Renumbers the corners from 0, so that a gap in the numbers doesn't hide other faults.
fn renumbered(triangles: [Triangle]) -> List<Triangle> {
  var numbers = Map<Int, Int>(), result = copy triangles
  for edit triangle in result {
    for edit corner in triangle {
      next = numbers.size
      corner = numbers.get_or_insert(corner, next)
    }
  }

  result
}

test "every subset of a small grid agrees with the model" {
  all = grid(3, 2)
  for mask in 0..1 << all.size {
    var chosen = List<Triangle>()
    for at, triangle in all {
      if ((mask >> at) & 1) == 1 { chosen.push(triangle) }
    }

    expect agrees_with_model(renumbered(chosen))
  }
}

test "a torus with triangles missing agrees with the model" (missing: List<u8>) {
  var triangles = torus(4)
  for at in missing.first_items(31) { _ = triangles.remove(Int(at) % triangles.size) }
  expect agrees_with_model(renumbered(triangles))
}

// Adds a strip of triangles to an open side, and gives corner 0 to its far end.
fn with_tail(triangles: [Triangle], length: Int) -> List<Triangle> {
  var grown = renumbered(triangles), side = open_sides(grown)[0]
  first = Set.of(grown.flat_map(triangle => triangle)).size
  for added in first..first + length {
    grown.push([side.1, side.0, added])
    side = if added % 2 == 0 { (side.0, added) } else { (added, side.1) }
  }

  renumbered(grown.reversed())
}

test "a handle's ring leaves out the way to it from corner 0" (seed: u32) {
  var rng = random.new(seed), triangles = torus(rng.between(3, 4))
  rng.shuffle(edit triangles)
  tailed = with_tail(triangles[1..], rng.between(1, 9))
  expect Pattern(tailed) fails :handle(_)
  expect agrees_with_model(tailed)
}

test "each refusal's message names its place" {
  (error, place) = each(
    (PatternError.negative_corner(7), "triangle 7 "),
    (PatternError.repeated_corner(7), "triangle 7 "),
    (PatternError.unused_corner(7), "corner 7 "),
    (
      PatternError.clash(1, 2, (3, 4)),
      "triangles 1 and 2 both lie to the left of the edge from 3 to 4",
    ),
    (PatternError.pinch(7), "corner 7 "),
    (PatternError.separate_piece(7), "corner 7 "),
    (PatternError.hole([5, 9, 6]), "[5, 9, 6] surround a hole"),
    (PatternError.handle([5, 9, 6]), "[5, 9, 6] goes around a handle"),
  )

  expect "{error}".contains(place)
}

type SmallCorner = Int where -1 <= it <= 5

test "any few triangles agree with the model" (corners: List<[SmallCorner; 3]>) {
  triangles: List<Triangle> = corners.map(([a, b, c]) => [Int(a), Int(b), Int(c)])
  expect agrees_with_model(triangles)
  expect agrees_with_model(renumbered(triangles))
}
