import random
import ./samples { coins }

test "a gap is a share of both radii, and an overlap is negative" {
  small = Circle { x: 0.0, y: 0.0, radius: 1.0 }
  expect gap(small, Circle { x: 3.0, y: 4.0, radius: 3.0 }) == 0.25
  expect gap(small, Circle { x: 3.0, y: 4.0, radius: 9.0 }) == -0.5
}

test "an angle is measured between the centers, past a full turn and whichever way they face" {
  turn = F64(each(0..12)) * tau / 12.0
  circles = coins(8).map(Circle { x, y, radius } => {
    Circle { x: x * turn.cos() - y * turn.sin(), y: x * turn.sin() + y * turn.cos(), radius }
  })

  count = each(2..=8)
  swept = swept_angle(circles, 0, List.filled_by(count, at => at + 1))
  expect swept.is_near(F64(count - 1) * tau / 6.0, 1e-12)
}

test "an angle that rounds just past 0 or pi isn't taken for a whole turn more or less" {
  start = F64(each(0..8)) * tau / 8.0
  angle = each(-1e-14, pi + 1e-14)
  rim = [start, start + angle].map(turn => Circle { x: turn.cos(), y: turn.sin(), radius: 0.5 })
  circles = [Circle { x: 0.0, y: 0.0, radius: 0.5 }] + rim
  expect swept_angle(circles, 0, [1, 2]).is_near(angle, 1e-12)
}

test "two specks beside a huge circle keep their order, whichever comes first" {
  huge = Circle { x: 1e20, y: 1e20, radius: 2.0.sqrt() * 1e20 }
  (left, right) = (Circle { x: -1.0, y: 1.0, radius: 1.0 }, Circle { x: 1.0, y: -1.0, radius: 1.8 })
  (a, b, c) = each((huge, left, right), (left, right, huge), (right, huge, left))
  expect is_counterclockwise(a, b, c) and not is_counterclockwise(a, c, b)
}

// With whole numbers and radii that are powers of two, floats are exact, even for ties.
type Coordinate = Int where -3 <= it <= 3
type Spot = (Coordinate, Coordinate)

fn Circle.on_spot(spot: Spot, radius: F64) -> Circle {
  Circle { x: F64(spot.0), y: F64(spot.1), radius }
}

fn twice_area(a: Spot, b: Spot, c: Spot) -> Int {
  (b.0 - a.0) * (c.1 - a.1) - (b.1 - a.1) * (c.0 - a.0)
}

test "circles are counterclockwise exactly when their area is positive" (spots: [Spot; 3]) {
  [a, b, c] =
    spots.map(spot => Circle.on_spot(spot, each(0.5, 1.0, 2.0))) else panic("there are three")
  expect is_counterclockwise(a, b, c) == (twice_area(spots[0], spots[1], spots[2]) > 0)
}

test "turns are counted as the angles add up, even with neighbors level with the center" (
  seed: u32,
) {
  var rng = random.new(seed), ring: List<Spot> = [each((1, 0), (-2, 0), (1, 2), (0, -1))]
  center: Spot = (0, 0)
  least = rng.between(3, 12)
  while ring.size < least or twice_area(center, ring[ring.size - 1], ring[0]) <= 0 {
    spot: Spot = (rng.between(-3, 3), rng.between(-3, 3))
    if twice_area(center, ring[ring.size - 1], spot) > 0 { ring.push(spot) }
  }

  var angle = 0.0
  for at, (x, y) in ring {
    (next_x, next_y) = ring[(at + 1) % ring.size]
    angle += F64(x * next_y - y * next_x).atan2(F64(x * next_x + y * next_y))
  }

  circles = (ring + [center]).map(spot => Circle.on_spot(spot, 1.0))
  neighbors = List.filled_by(ring.size, at => at)
  expect F64(turns_around(circles, ring.size, neighbors)).is_near(angle / tau, 1e-9)
  expect swept_angle(circles, ring.size, neighbors + [0]).is_near(angle, 1e-9)
}
