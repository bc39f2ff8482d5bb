// Lists of triangles that several modules' tests use.
import ./pattern { Triangle }

// Corner 0, with corners 1 to `petals` around it.
pub fn flower(petals: Int) -> List<Triangle> {
  List.filled_by(petals, i => [0, i + 1, (i + 1) % petals + 1])
}

// Rows of squares, each cut in two. The corner at (x, y) is number y * (columns + 1) + x.
pub fn grid(columns: Int, rows: Int) -> List<Triangle> {
  var triangles = List<Triangle>()
  for y in 0..rows {
    for x in 0..columns {
      low = y * (columns + 1) + x
      high = low + columns + 1
      triangles.push([low, low + 1, high])
      triangles.push([low + 1, high + 1, high])
    }
  }

  triangles
}
