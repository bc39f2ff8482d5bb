import random
import ./boundary { equal_radii }
import ./samples { flower, irregular }

test "a triangle becomes four, with its conditions carried over" {
  boundary: Boundary = Map.of_pairs([(0, :radius(2.0)), (1, :radius(6.0)), (2, :angle(0.5))])
  finer = subdivide(Pattern([[0, 1, 2]]), boundary)
  expect finer.pattern.triangles == [[0, 3, 4], [1, 5, 3], [2, 4, 5], [3, 5, 4]]
  expect finer.pattern.boundary.map(corner => finer.boundary[corner])
    == [:radius(1.0), :radius(2.0), :radius(3.0), :angle(pi), :angle(0.5), :angle(pi)]
}

test "a least radius is halved, and a new corner beside it may grow or stay straight" {
  (limit, new_limit) = each((200.0, 200.0), (100.0, 180.0))
  boundary: Boundary = Map.of_pairs([
    (1, :at_least(2.0, 100.0.to_radians())),
    (2, :at_least(4.0, limit.to_radians())),
    (3, :radius(6.0)),
    (4, :angle(pi / 2.0)),
  ])

  finer = subdivide(Pattern(flower(4)), boundary)
  expect finer.pattern.boundary.map(corner => finer.boundary[corner]) == [
    :at_least(1.0, 100.0.to_radians()),
    :at_least(1.5, new_limit.to_radians()),
    :at_least(2.0, limit.to_radians()),
    :at_least(2.5, new_limit.to_radians()),
    :radius(3.0),
    :angle(pi),
    :angle(pi / 2.0),
    :angle(pi),
  ]
}

test "a boundary that doesn't fit its pattern is refused" {
  expect subdivide(Pattern([[0, 1, 2]]), Boundary()) fails :missing_condition(0)
}

test "a new corner comes between each two neighbors, and their order is kept" (seed: u32) {
  var rng = random.new(seed)
  coarse = Pattern(irregular(rng.between(1, 4), rng.between(1, 4), rng.below(9), edit rng))
  edges = coarse.edges()
  Subdivision { pattern: fine, boundary } = subdivide(coarse, equal_radii(coarse, 1.0))
  expect fine.corner_count == coarse.corner_count + edges.size
  expect fine.triangles.size == 4 * coarse.triangles.size
  expect boundary == equal_radii(fine, 0.5)

  for corner in 0..coarse.corner_count {
    beyond = fine.neighbors(corner).map(middle => {
      (low, high) = edges[middle - coarse.corner_count]
      if low == corner { high } else { low }
    })

    expect beyond == coarse.neighbors(corner) and fine.is_inner(corner) == coarse.is_inner(corner)
  }
}
