// Looks for a place where finished circles aren't a packing. This alone decides whether it worked.

import ./boundary { angle_limit, is_short_of_a_turn }
import ./layout { Circle }
import ./measures {
  gap, is_counterclockwise, is_in_range, is_real, overlap, swept_angle, touch, true_gap,
  turns_around,
}
import ./pattern { Pattern, Triangle, has_side }

// A place where circles fall short of being a packing.
pub type Flaw =
  | out_of_range(corner: Int)
  | wrong_angle(corner: Int, error: F64)
  | no_contact(first: Int, second: Int, gap: F64)
  | folded(triangle: Int)
  | wrong_turns(corner: Int)
  | full_turn(corner: Int)
  // Only packing without overlap looks for this.
  | overlap(first: Int, second: Int)

Flaw is Shown {
  fn text(self) -> Text {
    match self {
      :out_of_range(corner) => "circle {corner} is too large or too small for a float"
      :wrong_angle(corner, error) => "the angle at corner {corner} is off by {error} radians"
      :no_contact(first, second, gap) =>
        "circles {first} and {second} have a gap of {gap} times their radii"
      :folded(triangle) => "the circles of triangle {triangle} aren't in counterclockwise order"
      :wrong_turns(corner) => "the neighbors of circle {corner} don't go around it exactly once"
      :full_turn(corner) => "the neighbors of circle {corner} go a full turn or more around it"
      :overlap(first, second) => "circles {first} and {second} overlap"
    }
  }
}

// Each test is written so that a NaN fails it.
pub fn find_flaw(pattern: Pattern, circles: [Circle], errors: [F64], tolerance: F64) -> Flaw? {
  require circles.size == pattern.corner_count

  claim if result is none {
    every circle in circles { is_real(circle) }
  }

  claim if result is none {
    every error in errors { error.abs() <= tolerance }
  }

  claim if result is none { all_touch(pattern.triangles, circles, tolerance) }
  claim if result is none {
    every t in pattern.triangles {
      is_counterclockwise(circles[t[0]], circles[t[1]], circles[t[2]])
    }
  }

  claim if result is none {
    every corner in 0..circles.size {
      if pattern.is_inner(corner) {
        turns_around(circles, corner, pattern.neighbors(corner)) == 1
      }
    }
  }

  claim if result is none {
    every corner in pattern.boundary {
      is_short_of_a_turn(swept_angle(circles, corner, pattern.neighbors(corner)))
    }
  }

  claim if result is some(flaw) { has_flaw(pattern, circles, errors, tolerance, flaw) }
  claim result is not some(:overlap(_, _))

  for corner, circle in circles {
    if not is_in_range(circle) { return :out_of_range(corner) }
  }

  for corner, error in errors {
    if not (error.abs() <= tolerance) { return :wrong_angle(corner, error) }
  }

  for at, [a, b, c] in pattern.triangles {
    // Without this, blaming a full turn takes a long search to prove.
    invariant all_counterclockwise(pattern.triangles[..at], circles)

    for (first, second) in [(a, b), (b, c), (c, a)] {
      error = gap(circles[first], circles[second])
      if not (error.abs() <= tolerance) { return :no_contact(first, second, error) }
    }

    // Without this, the proof takes a long search.
    prove touch(circles[a], circles[b], tolerance)
      and touch(circles[b], circles[c], tolerance)
      and touch(circles[c], circles[a], tolerance)
    if not is_counterclockwise(circles[a], circles[b], circles[c]) { return :folded(at) }
  }

  for corner in 0..pattern.corner_count {
    if pattern.is_inner(corner) and turns_around(circles, corner, pattern.neighbors(corner)) != 1 {
      return :wrong_turns(corner)
    }
  }

  for corner in pattern.boundary {
    if not (swept_angle(circles, corner, pattern.neighbors(corner)) < angle_limit) {
      return :full_turn(corner)
    }
  }

  none
}

// The rest is how claims state a flaw, and its absence.

// Says that the circles have this flaw, at the place that it names. A folded triangle can measure
// as most of a turn, so a full turn only counts where there's none.
pub spec fn has_flaw(
  pattern: Pattern,
  circles: [Circle],
  errors: [F64],
  tolerance: F64,
  flaw: Flaw,
) -> Bool {
  match flaw {
    :out_of_range(corner) => circles.get(corner) is some(circle) and not is_real(circle)
    :wrong_angle(corner, error) => errors.get(corner) is some(listed)
      and identical(listed, error)
      and not (error.abs() <= tolerance)
    :no_contact(first, second, gap) => has_side(pattern.triangles, first, second)
      and circles.get(first) is some(a)
      and circles.get(second) is some(b)
      and identical(gap, true_gap(a, b))
      and not touch(a, b, tolerance)
    :folded(at) => pattern.triangles.get(at) is some(t)
      and circles.get(t[0]) is some(a)
      and circles.get(t[1]) is some(b)
      and circles.get(t[2]) is some(c)
      and not is_counterclockwise(a, b, c)
    :wrong_turns(corner) => 0 <= corner < pattern.corner_count
      and pattern.is_inner(corner)
      and turns_around(circles, corner, pattern.neighbors(corner)) != 1
    :full_turn(corner) => 0 <= corner < pattern.corner_count
      and pattern.boundary.has(corner)
      and not is_short_of_a_turn(swept_angle(circles, corner, pattern.neighbors(corner)))
      and all_counterclockwise(pattern.triangles, circles)
    :overlap(first, second) => first < second
      and circles.get(first) is some(a)
      and circles.get(second) is some(b)
      and overlap(a, b, tolerance)
  }
}

pub spec fn all_touch(triangles: [Triangle], circles: [Circle], tolerance: F64) -> Bool {
  every t in triangles {
    (every corner in t { 0 <= corner < circles.size })
      and touch(circles[t[0]], circles[t[1]], tolerance)
      and touch(circles[t[1]], circles[t[2]], tolerance)
      and touch(circles[t[2]], circles[t[0]], tolerance)
  }
}

spec fn all_counterclockwise(triangles: [Triangle], circles: [Circle]) -> Bool {
  every t in triangles {
    (every corner in t { 0 <= corner < circles.size })
      and is_counterclockwise(circles[t[0]], circles[t[1]], circles[t[2]])
  }
}
