import ./samples { flower }

test "each boundary corner needs a condition, and no other may have one" {
  pattern = Pattern(flower(4))
  var boundary = equal_radii(pattern, 2.0)
  check_boundary(pattern, boundary)

  _ = boundary.swap_remove(3)
  expect check_boundary(pattern, boundary) fails :missing_condition(3)

  stray = each(0, -1, 5)
  boundary[stray] = :radius(1.0)
  expect check_boundary(pattern, boundary) fails BoundaryError.not_on_boundary(_)
}

test "a radius has to be positive and finite" {
  pattern = Pattern(flower(4))
  var boundary = equal_radii(pattern, 2.0)
  boundary[2] = :radius(each(0.0, -1.0, F64.nan(), F64.infinity()))
  expect check_boundary(pattern, boundary) fails :bad_radius(2)
}
