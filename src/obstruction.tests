import ./boundary { Condition }
import ./samples { flower }

// Every petal but the first has an angle. At the limit, they leave no angle for the first.
test "a group of any size is refused at its limit, and accepted just inside it" {
  set_time_limit(120s)

  petals = each(5, 1000, 70_000, 100_000, 130_000)
  pattern = Pattern(flower(petals))
  radii = List.filled(pattern.corner_count, 1.0)
  limit = pi * F64(petals - 2) / F64(petals - 1)
  for (share, is_possible) in [(1.0, false), (1.0 - 0.9e-12, false), (1.0 - 1.1e-12, true)] {
    var boundary = Map.of(pattern.boundary, corner => (corner, Condition.angle(share * limit)))
    boundary[1] = :radius(1.0)
    if is_possible {
      expect check_angles(pattern, boundary, radii) succeeds
    } else {
      expect check_angles(pattern, boundary, radii) fails BoundaryError.angles_too_wide(_)
    }
  }
}
