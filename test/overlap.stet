// Fails if the shape that circles make decides how long it takes to look for an overlap.

import circles { Circle, Packing }
import math { tau }
import random

const count = 200_000

// A search that tries every pair in one arm is hundreds of times slower, so noise can't matter.
const max_slowdown = 20

// Up to four bands of coins, each in its own quarter of the plane. Two thin ones make an L, and a
// wide one is a block. A huge circle may rest on the first.
fn pinwheel(arms: Int, width: Int, turn: F64, has_huge: Bool) -> List<Circle> {
  var shape = List.filled_by(count, at => {
    (along, across) = (at / arms / width, at / arms % width)
    coin = Circle { x: F64(along) + 0.5, y: F64(across) + 0.5, radius: 0.5 }
    turned(coin, turn + F64(at % arms) * tau / 4.0)
  })

  radius = F64(count / arms / width) / 2.0
  if has_huge {
    shape.push(turned(Circle { x: radius, y: F64(width) + radius, radius }, turn))
  }

  shape
}

fn turned(circle: Circle, turn: F64) -> Circle {
  (cos, sin) = (turn.cos(), turn.sin())
  Circle { ..circle, x: circle.x * cos - circle.y * sin, y: circle.x * sin + circle.y * cos }
}

fn time_to_search(shape: [Circle]) -> Duration {
  packing = Packing { circles: shape, contacts: [], angle_errors: [], rounds: 0 }
  start = Clock.monotonic()
  if packing.find_overlap() is some(pair) { panic("circles {pair} don't overlap") }
  Clock.monotonic() - start
}

fn main() {
  straight = time_to_search(pinwheel(1, 1, 0.0, false))
  Console.print("a line: {straight}")

  var rng = random.new(1)
  for arms in 1..=4 {
    for width in [1, rng.between(2, 20), rng.between(200, 450)] {
      for turn in [0.0, tau * rng.float()] {
        var shape = pinwheel(arms, width, turn, rng.chance(0.5))
        if rng.chance(0.5) { rng.shuffle(edit shape) }

        took = time_to_search(shape)
        Console.print("{arms} arms, {width} wide, turned by {turn.to_fixed(2)}: {took}")
        if took > straight * max_slowdown { panic("that shape took too long") }
      }
    }
  }
}
