import random

test "the bounds hold each whole circle" {
  circles = [Circle { x: 0.0, y: 0.0, radius: 1.0 }, Circle { x: 4.0, y: 1.0, radius: 3.0 }]
  expect bounds(circles) == Bounds { min_x: -1.0, min_y: -2.0, max_x: 7.0, max_y: 4.0 }
  expect bounds(circles.reversed()) == bounds(circles)
}

test "an overlap is found exactly when trying every pair finds one" (seed: u32) {
  var rng = random.new(seed)
  circles = List.filled_by(rng.below(12), _ => {
    Circle { x: F64(rng.below(30)), y: F64(rng.below(30)), radius: F64(1 + rng.below(4)) }
  })

  var pairs = List<(Int, Int)>()
  for first, a in circles {
    for second, b in circles {
      is_inside = (a.x - b.x).powi(2) + (a.y - b.y).powi(2) < (a.radius + b.radius).powi(2)
      if first < second and is_inside { pairs.push((first, second)) }
    }
  }

  match find_overlap(circles, 1e-9) {
    some(pair) => expect pairs.has(pair)
    none => expect pairs.is_empty()
  }
}
