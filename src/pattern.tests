import ./samples { flower, grid }

test "neighbors are listed counterclockwise" {
  pattern = Pattern(flower(5))
  expect pattern.corner_count == 6
  expect pattern.is_inner(0) and pattern.neighbors(0) == [1, 2, 3, 4, 5]
  expect not pattern.is_inner(1) and pattern.neighbors(1) == [2, 0, 5]
  expect Pattern(grid(2, 2)).neighbors(4) == [3, 1, 2, 5, 7, 6]
}

test "a badly numbered corner is refused" {
  expect Pattern([]) fails :empty
  expect Pattern([[0, 1, 2], [2, 1, -1]]) fails :negative_corner(1)
  expect Pattern([[0, 1, 2], [2, 1, 2]]) fails :repeated_corner(1)
  expect Pattern([[1, 2, 3]]) fails :unused_corner(0)
  expect Pattern([[0, 1, Int.max_value()]]) fails :unused_corner(2)
}

test "a reversed, repeated or third triangle on an edge is refused" {
  expect Pattern([[0, 1, 2], [1, 2, 3]]) fails :clash(0, 1, (1, 2))
  expect Pattern([[0, 1, 2], [1, 2, 0]]) fails :clash(0, 1, (1, 2))
  expect Pattern([[0, 1, 2], [1, 0, 3], [1, 0, 4]]) fails :clash(1, 2, (1, 0))
}

test "fans that meet only at a corner are refused" {
  expect Pattern([[0, 1, 2], [2, 3, 4]]) fails :pinch(2)
  expect Pattern(flower(3) + [[0, 4, 5]]) fails :pinch(0)
  expect Pattern(flower(3) + [[0, 4, 5], [0, 5, 6], [0, 6, 4]]) fails :pinch(0)
}
