import random
import ./samples { flower }

test "each boundary corner needs a condition, and no other may have one" {
  pattern = Pattern(flower(4))
  var boundary = equal_radii(pattern, 2.0)
  check_boundary(pattern, boundary, 1e-6)

  _ = boundary.swap_remove(3)
  expect check_boundary(pattern, boundary, 1e-6) fails :missing_condition(3)

  stray = each(0, -1, 5)
  boundary[stray] = :radius(1.0)
  expect check_boundary(pattern, boundary, 1e-6) fails BoundaryError.not_on_boundary(_)
}

test "a radius has to be positive and finite" {
  pattern = Pattern(flower(4))
  var boundary = equal_radii(pattern, 2.0)
  boundary[2] = :radius(each(0.0, -1.0, F64.nan(), F64.infinity()))
  expect check_boundary(pattern, boundary, 1e-6) fails :bad_radius(2)
}

test "an angle has to be one that its triangles can make" {
  pattern = Pattern(flower(4))
  var boundary = equal_radii(pattern, 2.0)
  boundary[2] = :angle(each(0.0, -1.0, F64.nan(), tau, 90.0))
  expect check_boundary(pattern, boundary, 1e-6) fails :bad_angle(2)
}

test "a bad angle's message gives each of its limits" {
  expect "{BoundaryError.bad_angle(3)}"
    == "the angle at corner 3 has to be over 0, under pi for each of its triangles, and short of a full turn by more than a millionth of a radian"
}

test "angles alone have to close the outline, within the tolerance" {
  pattern = Pattern(flower(4))
  typed = each(1.5708, 1.5707)
  boundary = Map.of(pattern.boundary, corner => (corner, Condition.angle(typed)))
  check_boundary(pattern, boundary, 1e-3)
  expect check_boundary(pattern, boundary, 1e-6) fails :outline_open(_)
}

test "an open outline's message says which way the angles are off" {
  expect "{BoundaryError.outline_open(-0.5)}".contains(" 0.5 radians too little ")
  expect "{BoundaryError.outline_open(0.5)}".contains(" 0.5 radians too much ")
}

test "an open outline is refused with the amount that its angles are over" {
  pattern = Pattern(flower(4))
  over = each(0.3, -0.3)
  var boundary = Map.of(pattern.boundary, corner => (corner, Condition.angle(pi / 2.0)))
  boundary[3] = :angle(pi / 2.0 + over)
  expect check_boundary(pattern, boundary, 0.31) succeeds
  expect check_boundary(pattern, boundary, 0.29) fails BoundaryError.outline_open(excess)
    and excess.is_near(over, 1e-12)
}

// Turns that are whole multiples of this have a sum that integers give exactly.
const grain = 1.0 / F64(1 << 48)

test "an outline's excess is that of its exact sum, in whatever order it's listed" (seed: u32) {
  var rng = random.new(seed)
  pattern = Pattern(flower(rng.between(3, 1000)))
  var turns = pattern.boundary.map(_ => rng.between(-3 << 48, 3 << 48))
  if rng.chance(0.5) { turns.sort() }

  var boundary = Boundary()
  for at, turn in turns {
    boundary[pattern.boundary[at]] = :angle(pi - F64(turn) * grain)
  }

  exact = tau - F64(turns.sum()) * grain
  expect check_boundary(pattern, boundary, 1e-6) fails BoundaryError.outline_open(excess)
    and excess.is_near(exact, 1e-15 * (tau + exact.abs()))
}
