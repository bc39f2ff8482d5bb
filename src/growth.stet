// Decides which of the circles with a least radius have to grow.
//
// Each starts out held at its least radius, with no target. Once it's let go, its limit is its
// target, like any given angle. Growing only widens the other corners' angles, so a circle that's
// over its limit while the rest are settled has to grow whatever else does. Letting go of just
// those leads up to the smallest radii from below.
//
// Along a thin strip, that would pass growth on by only one circle a round. So the circles that are
// next in line are let go too, as a guess, and any that then shrinks is held again. Guessing is
// usually quick, but it can take a thousand rounds or more, and even rounding can decide that. So
// if it goes on for long, a forecast takes over.
//
// `let_go`, `hold` and `take_back` each restart the descent if they change it, and say if they did.

import math
import ./angles { angle_sum, sensitivity }
import ./boundary { Boundary, fits, keeps_given, keeps_least }
import ./forecast { forecast }
import ./guessing { Guesser, Held }
import ./newton { Descent, newton_matrix }
import ./pattern { Pattern }
import ./targets { Closing, holds_given, is_allowed }

// An angle that's over its limit by no more than this is only over by rounding.
const rounding_excess = 1e-12

// A tight tolerance lowers that, but not below this, which is about how well an angle is measured.
const least_excess = 1e-14

// A thin angle hardly changes as its circle grows. So it's also over by more than rounding if the
// circle would have to grow by this share of its radius.
const slight_growth = 1e-11

// About the most that rounding moves an angle and its target apart, once the radii have settled.
const angle_play = 6e-16

// `take_back` only needs a rough idea of how far that moves the radii.
const play_accuracy = 0.01

// Growth by this share of a radius or more is never put down to rounding.
const clear_growth = 1e-6

// A forecast costs about as much as this many rounds, so it's made once circles have been let go
// this many times. Few patterns but thin strips need half as many.
const patience = 40

// How far over its limit a held circle may be left.
pub type Strictness =
  // It may only be over by the rounding in its own angle.
  | strict
  // It may be over by all that the tolerance can spare. A circle that was taken back is left over
  // its limit by the rounding that had made it grow, and mustn't be let go again for that.
  | lenient

pub type Growth {
  // The corners whose circles may grow, in order along the boundary.
  corners: List<Int>,
  closing: Closing,
  // The most that an angle may be left over its limit. What would miss the tolerance can't be put
  // down to rounding.
  excusable: F64,
  guesser: Guesser,
  // How many times circles have been let go.
  releases: Int = 0,
}

pub fn Growth.new(
  pattern: Pattern,
  boundary: Boundary,
  closing: Closing,
  tolerance: F64,
) -> Growth {
  corners = pattern.boundary.filter(corner => boundary[corner] is :at_least(_, _))
  guesser = Guesser(corners.size)
  Growth { corners, closing, excusable: max(tolerance / 2.0, least_excess), guesser }
}

// Lets go of the held circles that are over their limits, and of those next in line.
pub fn Growth.let_go(
  edit self,
  pattern: Pattern,
  boundary: Boundary,
  strictness: Strictness,
  edit descent: Descent,
) -> Bool {
  proved require fits(pattern, boundary), is_allowed(boundary, descent)

  claim is_allowed(boundary, descent)

  chosen = @choose(pattern, boundary, strictness, descent)
  if chosen.is_empty() or not @give_targets(pattern, boundary, chosen, edit descent.targets) {
    return false
  }

  @releases += 1
  if @releases == patience { @follow_forecast(pattern, boundary, edit descent) }
  descent.restart(pattern)
  true
}

// The corners to let go. Those that are over their limits come first, and then the guesses.
fn Growth.choose(
  edit self,
  pattern: Pattern,
  boundary: Boundary,
  strictness: Strictness,
  descent: Descent,
) -> List<Int> {
  held = @held_circles(pattern, boundary, descent)
  doubt = @doubt(descent, strictness)
  looks_closely = strictness is :strict and descent.is_settled()
  over = held.filter_map(circle => {
    is_over = circle.excess > doubt or (looks_closely and must_grow(circle, pattern, descent.radii))
    if is_over { circle.corner } else { none }
  })

  if over.is_empty() { [] } else { over + @guesser.guess(held, doubt) }
}

// Measures the circles that may grow, but are held.
fn Growth.held_circles(self, pattern: Pattern, boundary: Boundary, descent: Descent) -> List<Held> {
  var held = List<Held>()
  for place, corner in @corners {
    if descent.targets[corner] is none and @closing.target(boundary, corner) is some(target) {
      held.push(Held { corner, place, excess: angle_sum(pattern, descent.radii, corner) - target })
    }
  }

  held
}

// How far a held circle's angle has to be over its limit to stay over once the errors are gone.
// Adjusting only passes angle from corner to corner, so it can't lose more than the others lack.
fn Growth.doubt(self, descent: Descent, strictness: Strictness) -> F64 {
  excused = match strictness {
    :strict => rounding_excess
    :lenient => max(rounding_excess, @excusable)
  }

  most = excused + math.sum_of(descent.errors, error => max(-error, 0.0))
  if descent.is_settled() { min(most, @excusable) } else { most }
}

// Says that a circle is over its limit by more than a slight growth would cure.
fn must_grow(circle: Held, pattern: Pattern, radii: [F64]) -> Bool {
  if not (circle.excess > least_excess) { return false }

  var narrowing = 0.0
  for at in 0..pattern.neighbors(circle.corner).size {
    narrowing += slight_growth * sensitivity(pattern, radii, circle.corner, at)
  }

  circle.excess > narrowing
}

// Makes each chosen circle's limit its target. Says if there was any that could be let go.
fn Growth.give_targets(
  self,
  pattern: Pattern,
  boundary: Boundary,
  chosen: [Int],
  edit targets: [F64?],
) -> Bool {
  claim if holds_given(boundary, old targets) { holds_given(boundary, targets) }

  var fixed_count = pattern.boundary.count(corner => targets[corner] is none), has_changed = false
  for corner in chosen {
    // Some radius has to fix the size. The last one can only be over its limit by rounding.
    if fixed_count == 1 { break }

    if targets[corner] is none {
      targets[corner] = @closing.target(boundary, corner)
      fixed_count -= 1
      has_changed = true
    }
  }

  has_changed
}

// Goes on from a forecast's radii, and holds the circles that it says won't grow. The rounds that
// follow still decide, so a poor forecast only costs time.
fn Growth.follow_forecast(edit self, pattern: Pattern, boundary: Boundary, edit descent: Descent) {
  proved require fits(pattern, boundary), is_allowed(boundary, descent)

  claim is_allowed(boundary, descent)

  loose = List.filled_by(descent.targets.size, corner => @closing.target(boundary, corner))
  var leasts = Map<Int, F64>()
  for corner in @corners {
    if boundary[corner] is :at_least(least, _) { leasts[corner] = least }
  }

  foreseen = forecast(pattern, loose, leasts, descent.radii) else return
  for corner, target in loose {
    if target is not none {
      (descent.radii[corner], descent.targets[corner]) = (foreseen[corner], target)
    }
  }

  _ = hold_shrunk(boundary, edit descent.radii, edit descent.targets)
  @guesser = Guesser(@corners.size)
}

// Holds again the circles that a step left at or under their least radii.
pub fn Growth.hold(edit self, pattern: Pattern, boundary: Boundary, edit descent: Descent) -> Bool {
  proved require fits(pattern, boundary)
  proved require keeps_given(boundary, descent.radii), holds_given(boundary, descent.targets)

  claim is_allowed(boundary, descent)

  shrunk = hold_shrunk(boundary, edit descent.radii, edit descent.targets)
  if shrunk.is_empty() { return false }

  @guesser.note_misses(shrunk)
  descent.restart(pattern)
  true
}

// Holds each circle that isn't over its least radius at exactly that. Returns those that were free.
fn hold_shrunk(boundary: Boundary, edit radii: [F64], edit targets: [F64?]) -> List<Int> {
  proved require every _, condition in boundary {
    if condition is :at_least(least, _) { least > 0.0 }
  }

  claim keeps_least(boundary, radii)
  claim if keeps_given(boundary, old radii) { keeps_given(boundary, radii) }
  claim if holds_given(boundary, old targets) { holds_given(boundary, targets) }

  var shrunk = List<Int>()
  for corner, condition in boundary {
    :at_least(least, _) = condition else continue
    if radii[corner] > least { continue }

    radii[corner] = least
    if targets[corner] is not none {
      targets[corner] = none
      shrunk.push(corner)
    }
  }

  shrunk
}

// Holds again the circles that have grown by no more than rounding could explain, as one does if
// it's let go and then ends right at its limit.
pub fn Growth.take_back(
  edit self,
  pattern: Pattern,
  boundary: Boundary,
  edit descent: Descent,
) -> Bool {
  proved require fits(pattern, boundary), is_allowed(boundary, descent)

  claim is_allowed(boundary, descent)

  has_barely_grown = @corners.any(corner => {
    boundary[corner] is :at_least(least, _)
      and 0.0 < descent.radii[corner] / least - 1.0 < clear_growth
  })

  if not has_barely_grown { return false }

  // This is how far each radius would move if every angle's rounding pushed it the same way. Along
  // a thin strip, that goes up with the square of the length.
  pushes = descent.targets.map(target => if target is none { 0.0 } else { angle_play })
  play = newton_matrix(pattern, descent.targets, descent.radii, pushes).solve(pushes, play_accuracy)
  for corner, condition in boundary {
    :at_least(least, _) = condition else continue

    // An excess that counts as rounding would make a circle grow by about as large a share.
    explained = min(play[corner] + min(rounding_excess, @excusable), clear_growth)
    if descent.radii[corner] / least - 1.0 < explained { descent.radii[corner] = least }
  }

  @hold(pattern, boundary, edit descent)
}
