// Guesses which held circles will have to grow next, once their neighbors along the boundary have.

// A wrong guess can undo progress, and could be made for ever. So a circle that has been held again
// this many times is no longer guessed at.
const max_misses = 4

// A circle at its least radius, its place among those that may grow, and how far its angle is over
// its limit.
pub data Held { corner: Int, place: Int, excess: F64 }

pub type Guesser {
  // How many circles may grow. Their places go once around the boundary.
  place_count: Int,
  // How many places a guess may cover. It doubles with each guess, and a miss cuts it back.
  reach: Int = 0,
  // How often each corner's circle has been held again.
  misses: Map<Int, Int> = Map(),
}

pub fn Guesser.new(place_count: Int) -> Guesser { Guesser { place_count } }

// The corners that are next in line, on both sides of those that are over their limits by more than
// `doubt`. The circles have to be in order of place.
pub fn Guesser.guess(edit self, held: [Held], doubt: F64) -> List<Int> {
  // The boundary is a ring, and only the numbering says where it starts. So this goes around twice.
  line = held + held.map(circle => Held { ..circle, place: circle.place + @place_count })
  var guessed = next_in_line(line, doubt, @reach) + next_in_line(line.reversed(), doubt, @reach)
  guessed.retain(corner => (@misses.get(corner) else 0) < max_misses)
  @reach = min(2 * @reach + 1, @place_count)
  guessed
}

// Takes note that these circles were let go, but had to be held again.
pub fn Guesser.note_misses(edit self, corners: [Int]) {
  for corner in corners { @misses.increment(corner) }

  // The reach has doubled since the guess that missed, so halving it would only bring back the
  // reach that went too far. A quarter is half of that one.
  @reach /= 4
}

// The corners within `reach` places after some that are over their limits, for as long as that
// excess could use up all of the room that they have under their own.
fn next_in_line(held: [Held], doubt: F64, reach: Int) -> List<Int> {
  var found = List<Int>(), spare = 0.0, last_over = 0
  for Held { corner, place, excess } in held {
    distance = (place - last_over).abs()
    if distance > reach + 1 { spare = 0.0 }
    if excess > doubt {
      spare = max(spare, 0.0) + excess
      last_over = place
    } else if distance <= reach {
      spare += min(excess, 0.0)
      if spare > 0.0 { found.push(corner) }
    }
  }

  found
}
