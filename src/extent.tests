import random

test "the bounds hold each whole circle" {
  circles = [Circle { x: 0.0, y: 0.0, radius: 1.0 }, Circle { x: 4.0, y: 1.0, radius: 3.0 }]
  expect bounds(circles) == Bounds { min_x: -1.0, min_y: -2.0, max_x: 7.0, max_y: 4.0 }
  expect bounds(circles.reversed()) == bounds(circles)
}

fn overlaps(a: Circle, b: Circle) -> Bool {
  (a.x - b.x).powi(2) + (a.y - b.y).powi(2) < (a.radius + b.radius).powi(2)
}

test "an overlap is found exactly when trying every pair finds one" (seed: u32) {
  var rng = random.new(seed)
  circles = List.filled_by(rng.below(12), _ => {
    Circle { x: F64(rng.below(30)), y: F64(rng.below(30)), radius: F64(1 + rng.below(4)) }
  })

  var pairs = List<(Int, Int)>()
  for first, a in circles {
    for second, b in circles {
      if first < second and overlaps(a, b) { pairs.push((first, second)) }
    }
  }

  match find_overlap(circles, 1e-9) {
    some(pair) => expect pairs.has(pair)
    none => expect pairs.is_empty()
  }
}

fn random_circle(edit rng: random.Rng) -> Circle {
  Circle { x: F64(rng.below(200)), y: F64(rng.below(200)), radius: F64(1 << rng.below(6)) }
}

test "one circle that's dropped among many is found exactly when it hits one" (seed: u32) {
  var rng = random.new(seed), circles = List<Circle>()
  for _ in 0..rng.below(300) {
    circle = random_circle(edit rng)
    if not circles.any(other => overlaps(circle, other)) { circles.push(circle) }
  }

  // A failed attempt can have a circle like this, which mustn't hide the others.
  if rng.chance(0.3) {
    circles.push(Circle { x: F64.nan(), y: 0.0, radius: F64.infinity() })
  }

  rng.shuffle(edit circles)
  expect find_overlap(circles, 1e-9) is none

  (at, dropped) = (rng.below(circles.size + 1), random_circle(edit rng))
  hits = circles.any(other => overlaps(dropped, other))
  circles.insert(at, dropped)
  match find_overlap(circles, 1e-9) {
    some((first, second)) => expect first < second
      and [first, second].has(at)
      and overlaps(circles[first], circles[second])
    none => expect not hits
  }
}
