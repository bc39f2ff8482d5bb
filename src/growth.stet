// Decides which of the circles with a least radius have to grow.
//
// Each starts out held at its least radius, with no target. Once it's let go, its limit is its
// target, like any given angle. Growing only widens the other corners' angles, so a circle that's
// over its limit while the rest are settled has to grow whatever else does. Letting go of just
// those leads up to the smallest radii from below.
//
// Along a thin strip, that would pass growth on by only one circle a round. So the circles that are
// next in line are let go too, as a guess, and any that then shrinks is held again. Guessing is
// usually quick, but it can take a thousand rounds or more, and even rounding can decide that. So
// if it goes on for long, a forecast takes over.

import math
import ./angles { angle_sum, sensitivity }
import ./boundary { Boundary, keeps_given, keeps_least }
import ./forecast { forecast }
import ./guessing { Guesser, Held }
import ./newton { newton_matrix }
import ./pattern { Pattern }
import ./targets { Closing, holds_given }

// An angle that's over its limit by no more than this is only over by rounding.
const rounding = 1e-12

// A tight tolerance lowers that, but not below this, which is about how well an angle is measured.
const least_rounding = 1e-14

// A thin angle hardly changes as its circle grows. So it's also over by more than rounding if the
// circle would have to grow by this share of its radius.
const slight_growth = 1e-11

// About the most that rounding moves an angle and its target apart, once the radii have settled.
const angle_play = 6e-16

// Growth by this share of a radius or more is never put down to rounding.
const clear_growth = 1e-6

// A forecast costs about as much as this many rounds, so it's made once circles have been let go
// this many times. Few patterns but thin strips need half as many.
const patience = 40

pub type Growth {
  // The corners whose circles may grow, in order along the boundary.
  corners: List<Int>,
  closing: Closing,
  // The most that an angle may be left over its limit. What would miss the tolerance can't be put
  // down to rounding.
  excusable: F64,
  guesser: Guesser,
  // How many times circles have been let go.
  releases: Int = 0,
  has_taken_back: Bool = false,
}

pub fn Growth.new(
  pattern: Pattern,
  boundary: Boundary,
  closing: Closing,
  tolerance: F64,
) -> Growth {
  corners = pattern.boundary.filter(corner => boundary[corner] is :at_least(_, _))
  guesser = Guesser(corners.size)
  Growth { corners, closing, excusable: max(tolerance / 2.0, least_rounding), guesser }
}

// How far a held circle's angle has to be over its limit to stay over once these errors are gone.
// Adjusting only passes angle from corner to corner, so it can't lose more than the others lack.
pub fn Growth.doubt(self, errors: [F64], is_settled: Bool) -> F64 {
  // A circle that was taken back is left over its limit by the rounding that had made it grow.
  excused = if @has_taken_back { max(rounding, @excusable) } else { rounding }
  most = excused + math.sum_of(errors, error => max(-error, 0.0))
  if is_settled { min(most, @excusable) } else { most }
}

// Lets go of the held circles that are over their limits by more than `doubt`, and of those next in
// line. Says if there were any.
pub fn Growth.let_go(
  edit self,
  pattern: Pattern,
  boundary: Boundary,
  radii: [F64],
  doubt: F64,
  is_settled: Bool,
  edit targets: [F64?],
) -> Bool {
  claim if holds_given(boundary, old targets) { holds_given(boundary, targets) }

  var held = List<Held>()
  for place, corner in @corners {
    if targets[corner] is none and @closing.target(boundary, corner) is some(target) {
      held.push(Held { corner, place, excess: angle_sum(pattern, radii, corner) - target })
    }
  }

  looks_closely = is_settled and not @has_taken_back
  over = held.filter_map(circle => {
    is_over = circle.excess > doubt or (looks_closely and must_grow(circle, pattern, radii))
    if is_over { circle.corner } else { none }
  })

  if over.is_empty() { return false }

  guessed = @guesser.guess(held, doubt)
  var fixed_count = pattern.boundary.count(corner => targets[corner] is none), has_changed = false
  for corner in over + guessed {
    // Some radius has to fix the size. The last one can only be over its limit by rounding.
    if fixed_count == 1 { break }

    if targets[corner] is none {
      targets[corner] = @closing.target(boundary, corner)
      fixed_count -= 1
      has_changed = true
    }
  }

  if has_changed { @releases += 1 }
  has_changed
}

// Says that a circle is over its limit by more than a slight growth would cure.
fn must_grow(circle: Held, pattern: Pattern, radii: [F64]) -> Bool {
  if not (circle.excess > least_rounding) { return false }

  var narrowing = 0.0
  for at in 0..pattern.neighbors(circle.corner).size {
    narrowing += slight_growth * sensitivity(pattern, radii, circle.corner, at)
  }

  circle.excess > narrowing
}

// If patience has just run out, goes on from a forecast's radii, and holds the circles that it says
// won't grow. The rounds that follow still decide, so a poor forecast only costs time.
pub fn Growth.skip_ahead_if_slow(
  edit self,
  pattern: Pattern,
  boundary: Boundary,
  edit radii: [F64],
  edit targets: [F64?],
) {
  proved require every _, condition in boundary {
    if condition is :at_least(least, _) { least > 0.0 }
  }

  claim if keeps_least(boundary, old radii) { keeps_least(boundary, radii) }
  claim if keeps_given(boundary, old radii) and holds_given(boundary, old targets) {
    keeps_given(boundary, radii) and holds_given(boundary, targets)
  }

  if @releases != patience { return }

  loose = List.filled_by(targets.size, corner => @closing.target(boundary, corner))
  var leasts = Map<Int, F64>()
  for corner in @corners {
    if boundary[corner] is :at_least(least, _) { leasts[corner] = least }
  }

  foreseen = forecast(pattern, loose, leasts, radii) else return
  for corner, target in loose {
    if target is not none {
      (radii[corner], targets[corner]) = (foreseen[corner], target)
    }
  }

  _ = @hold(boundary, edit radii, edit targets)
  @guesser = Guesser(@corners.size)
}

// Holds again the circles that have grown by no more than rounding could explain, as one does if
// it's let go and then ends right at its limit. Says if there were any. Only the first call looks.
pub fn Growth.take_back(
  edit self,
  pattern: Pattern,
  boundary: Boundary,
  edit radii: [F64],
  edit targets: [F64?],
) -> Bool {
  proved require every _, condition in boundary {
    if condition is :at_least(least, _) { least > 0.0 }
  }

  claim if keeps_least(boundary, old radii) { keeps_least(boundary, radii) }
  claim if keeps_given(boundary, old radii) { keeps_given(boundary, radii) }
  claim if holds_given(boundary, old targets) { holds_given(boundary, targets) }

  if replace(edit @has_taken_back, true) { return false }

  has_barely_grown = @corners.any(corner => {
    boundary[corner] is :at_least(least, _) and 0.0 < radii[corner] / least - 1.0 < clear_growth
  })

  if not has_barely_grown { return false }

  // This is how far each radius would move if every angle's rounding pushed it the same way. Along
  // a thin strip, that goes up with the square of the length.
  pushes = targets.map(target => if target is none { 0.0 } else { angle_play })
  play = newton_matrix(pattern, targets, radii, pushes).solve(pushes, 0.01)
  for corner, condition in boundary {
    :at_least(least, _) = condition else continue
    explained = min(play[corner] + min(rounding, @excusable), clear_growth)
    if radii[corner] / least - 1.0 < explained { radii[corner] = least }
  }

  @hold(boundary, edit radii, edit targets)
}

// Holds again the circles that a round left at or under their least radii. Says if there were any.
pub fn Growth.hold(edit self, boundary: Boundary, edit radii: [F64], edit targets: [F64?]) -> Bool {
  proved require every _, condition in boundary {
    if condition is :at_least(least, _) { least > 0.0 }
  }

  claim keeps_least(boundary, radii)
  claim if keeps_given(boundary, old radii) { keeps_given(boundary, radii) }
  claim if holds_given(boundary, old targets) { holds_given(boundary, targets) }

  var shrunk = List<Int>()
  for corner, condition in boundary {
    :at_least(least, _) = condition else continue
    if radii[corner] > least { continue }

    radii[corner] = least
    if targets[corner] is not none {
      targets[corner] = none
      shrunk.push(corner)
    }
  }

  if shrunk.is_empty() { return false }

  @guesser.note_misses(shrunk)
  true
}
