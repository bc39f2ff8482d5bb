// Fails if the shape that circles make decides how long it takes to look for an overlap.

import circles { Circle, Packing }

const count = 200_000

// A search that tries every pair in one arm is hundreds of times slower, so noise can't matter.
const max_slowdown = 20

fn coin(x: F64, y: F64) -> Circle { Circle { x, y, radius: 0.5 } }

fn time_to_search(shape: [Circle]) -> Duration {
  packing = Packing { circles: shape, contacts: [], angle_errors: [], rounds: 0 }
  start = Clock.monotonic()
  if packing.find_overlap() is some(pair) { panic("circles {pair} don't overlap") }
  Clock.monotonic() - start
}

fn main() {
  straight = time_to_search(List.filled_by(count, at => coin(F64(at), 0.0)))
  bent = time_to_search(List.filled_by(count, at => {
    if at % 2 == 0 { coin(F64(at / 2), 0.0) } else { coin(0.0, F64(at / 2 + 1)) }
  }))

  Console.print("a line took {straight}, and an L took {bent}")
  if bent > straight * max_slowdown { panic("the L took too long") }
}
