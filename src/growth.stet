// Decides which of the circles with a least radius have to grow.
//
// Each starts out held at its least radius, with no target. Once it's let go, its limit is its
// target, like any given angle. Growing only widens the other corners' angles, so a circle that's
// over its limit while the rest are settled has to grow whatever else does. Letting go of just
// those leads up to the smallest radii from below.
//
// Along a thin strip, that would pass growth on by only one circle a round. So the circles that are
// next in line are let go too, as a guess, and any that then shrinks is held again.

import math
import ./boundary { Boundary, excess_angle }
import ./pattern { Pattern }
import ./radii { angle_sum }

// An angle that's over its limit by no more than this is only over by rounding.
const rounding = 1e-12

// A tight tolerance lowers that, but not below this, which is about how well an angle is measured.
const least_rounding = 1e-14

// A wrong guess can undo progress, and could be made for ever. So a circle that has been held again
// this many times is no longer guessed at.
const max_misses = 4

pub type Growth {
  // The limit to aim for at each place along the boundary, or none if that circle can't grow.
  limits: List<F64?>,
  // How many places a guess may cover. It doubles for as long as the guesses are right.
  reach: Int = 0,
  // How often each corner's circle has been held again.
  misses: Map<Int, Int> = Map(),
}

// If the limits fall just short of closing the outline, they share the difference.
pub fn Growth.new(pattern: Pattern, boundary: Boundary) -> Growth {
  shortfall = if excess_angle(boundary) is some(excess) { max(-excess, 0.0) } else { 0.0 }
  count = boundary.count((_, condition) => condition is :at_least(_, _))
  limits = pattern.boundary.map(corner => {
    if boundary[corner] is :at_least(_, limit) {
      some(limit + shortfall / F64(count))
    } else {
      none
    }
  })

  Growth { limits }
}

// How far a held circle's angle has to be over its limit to stay over once these errors are gone.
// Adjusting only passes angle from corner to corner, so it can't lose more than the others lack.
pub fn doubt(errors: [F64], is_settled: Bool, tolerance: F64) -> F64 {
  most = rounding + math.sum_of(errors, error => max(-error, 0.0))

  // In the end, what would miss the tolerance can't be put down to rounding.
  if is_settled { min(most, max(tolerance / 2.0, least_rounding)) } else { most }
}

// Lets go of the held circles that are over their limits by more than `doubt`, and of those next in
// line. Says if there were any.
pub fn Growth.let_go(
  edit self,
  pattern: Pattern,
  radii: [F64],
  doubt: F64,
  edit targets: [F64?],
) -> Bool {
  excesses = List.filled_by(@limits.size, at => {
    corner = pattern.boundary[at]
    limit = try @limits[at]
    if targets[corner] is none { some(angle_sum(pattern, radii, corner) - limit) } else { none }
  })

  places = List.filled_by(excesses.size, at => at)
  over = places.filter(at => excesses[at] is some(excess) and excess > doubt)
  if over.is_empty() { return false }

  var guessed = next_in_line(places, excesses, doubt, @reach)
    + next_in_line(places.reversed(), excesses, doubt, @reach)
  guessed.retain(at => (@misses.get(pattern.boundary[at]) else 0) < max_misses)
  @reach = min(2 * @reach + 1, places.size)

  var held_count = pattern.boundary.count(corner => targets[corner] is none), has_changed = false
  for at in over + guessed {
    // With none held, nothing would fix the size. The last one can only be over by rounding.
    if held_count == 1 { break }

    corner = pattern.boundary[at]
    if targets[corner] is none {
      targets[corner] = @limits[at]
      held_count -= 1
      has_changed = true
    }
  }

  has_changed
}

// The held circles within `reach` places after some that are over their limits, for as long as that
// excess could use up all of the room that they have under their own.
fn next_in_line(places: [Int], excesses: [F64?], doubt: F64, reach: Int) -> List<Int> {
  var found = List<Int>(), spare = 0.0, end = 0
  for steps, at in places {
    excess = excesses[at] else continue
    if steps > end { spare = 0.0 }
    if excess > doubt {
      spare = max(spare, 0.0) + excess
      end = steps + 1 + reach
    } else if steps < end {
      spare += min(excess, 0.0)
      if spare > 0.0 { found.push(at) }
    }
  }

  found
}

// Holds again the circles that a round left at or under their least radii. Says if there were any.
pub fn Growth.hold(edit self, boundary: Boundary, edit radii: [F64], edit targets: [F64?]) -> Bool {
  var has_changed = false
  for corner, condition in boundary {
    :at_least(least, _) = condition else continue
    if targets[corner] is not none and not (radii[corner] > least) {
      radii[corner] = least
      targets[corner] = none
      @misses.increment(corner)
      has_changed = true
    }
  }

  if has_changed { @reach /= 4 }
  has_changed
}
