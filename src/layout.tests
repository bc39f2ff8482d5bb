import ./samples { grid }

fn Circle.is_at(self, x: F64, y: F64) -> Bool { @x.is_near(x, 1e-12) and @y.is_near(y, 1e-12) }

test "radii of 1, 2 and 3 make a right triangle" {
  circles = lay_out(Pattern([[0, 1, 2]]), [1.0, 2.0, 3.0])
  expect circles[0].is_at(0.0, 0.0) and circles[1].is_at(3.0, 0.0) and circles[2].is_at(0.0, 4.0)
}

test "the smallest circle is at the origin, and the boundary starts along the x axis" {
  circles = lay_out(Pattern([[0, 1, 2]]), [2.0, 1.0, 3.0])
  expect circles[0].is_at(-3.0, 0.0) and circles[1].is_at(0.0, 0.0) and circles[2].is_at(0.0, 4.0)
}

test "equal circles make a honeycomb" {
  for corner, circle in lay_out(Pattern(grid(9, 9)), List.filled(100, 1.0)) {
    (column, row) = (F64(corner % 10), F64(corner / 10))
    expect circle.is_at(2.0 * column + row, 3.0.sqrt() * row)
  }
}
