// What each corner's angle has to meet in a finished packing, and how far it is from that.

import math { tau }
import ./angles { angle_sum, fan_angle }
import ./boundary { Boundary, fits }
import ./layout { Circle }
import ./measures { swept_angle }
import ./pattern { Pattern }

// What a corner's angle is measured against, and its neighbors in order. It holds no length, so
// it stays true when the circles are scaled.
pub data Goal { neighbors: List<Int>, aim: Aim }

pub type Aim =
  // An inner circle's neighbors make a full turn.
  | closed
  // A plain radius was given, so any angle will do.
  | free
  // This angle was given, or is the limit of a circle that has grown.
  | exactly(F64)
  // This is the limit of a circle that hasn't grown.
  | at_most(F64)

// What each corner's angle has to meet, now that it's known which circles have grown.
pub fn goals_for(pattern: Pattern, boundary: Boundary, circles: [Circle]) -> List<Goal> {
  proved require fits(pattern, boundary), circles.size == pattern.corner_count

  claim are_goals_of(result, pattern, boundary, circles)

  List.filled_by(circles.size, corner => {
    aim: Aim = match boundary.get(corner) {
      none => :closed
      some(:angle(wanted)) => :exactly(wanted)
      some(:radius(_)) => :free
      some(:at_least(least, limit)) => if circles[corner].radius == least {
        :at_most(limit)
      } else {
        :exactly(limit)
      }
    }

    Goal { neighbors: pattern.neighbors(corner), aim }
  })
}

// How far each corner's angle is over its goal, in radians.
//
// A given angle is measured between the centers, since small gaps can add up to a larger error
// there than the radii show. Around an inner circle the centers always make whole turns, so its
// error is how far its neighbors' radii are from closing.
pub fn angle_errors(goals: [Goal], circles: [Circle]) -> List<F64> {
  claim are_errors_from(goals, circles, result)

  radii = circles.map(circle => circle.radius)
  List.filled_by(goals.size, corner => {
    Goal { neighbors, aim } = goals[corner]
    match aim {
      :closed => fan_angle(radii, corner, neighbors, neighbors.size) - tau
      :exactly(wanted) => swept_angle(circles, corner, neighbors) - wanted
      :free => 0.0
      :at_most(limit) => {
        angle = swept_angle(circles, corner, neighbors)
        if angle < limit { 0.0 } else { angle - limit }
      }
    }
  })
}

// The rest is what claims say an angle error is, and they say it twice.
//
// Read `are_true_angle_errors` first. It's the rule in a caller's terms, by the pattern and the
// boundary, and it's what `pack` promises. But `fit` has neither of those, and its scaled radii no
// longer show which circles grew. So it promises `are_errors_from` the goals, of which `pack` has
// promised `are_goals_of`. The lemma at the end proves that those two together give the first.

// Says that there's an error for each corner, and that it's the one that these circles have.
pub spec fn are_true_angle_errors(
  pattern: Pattern,
  boundary: Boundary,
  circles: [Circle],
  errors: [F64],
) -> Bool {
  circles.size == pattern.corner_count
    and errors.size == pattern.corner_count
    and every corner, error in errors {
      if pattern.is_inner(corner) {
        identical(error, angle_sum(pattern, circles.map(circle => circle.radius), corner) - tau)
      } else if boundary.get(corner) is some(:angle(wanted)) {
        identical(error, swept_angle(circles, corner, pattern.neighbors(corner)) - wanted)
      } else if boundary.get(corner) is some(:at_least(least, limit)) {
        angle = swept_angle(circles, corner, pattern.neighbors(corner))
        if circles[corner].radius == least and angle < limit {
          error == 0.0
        } else {
          identical(error, angle - limit)
        }
      } else {
        error == 0.0
      }
    }
}

// Says that each corner's goal has its neighbors, and is what the boundary asks of these circles.
pub spec fn are_goals_of(
  goals: [Goal],
  pattern: Pattern,
  boundary: Boundary,
  circles: [Circle],
) -> Bool {
  circles.size == pattern.corner_count
    and goals.size == pattern.corner_count
    and every corner, goal in goals {
      goal.neighbors == pattern.neighbors(corner) and match boundary.get(corner) {
        none => goal.aim is :closed
        some(:radius(_)) => goal.aim is :free
        some(:angle(wanted)) => identical(goal.aim, Aim.exactly(wanted))
        some(:at_least(least, limit)) => if circles[corner].radius == least {
          identical(goal.aim, Aim.at_most(limit))
        } else {
          identical(goal.aim, Aim.exactly(limit))
        }
      }
    }
}

// Says that there's an error for each goal, and that it's how far these circles are from that.
pub spec fn are_errors_from(goals: [Goal], circles: [Circle], errors: [F64]) -> Bool {
  errors.size == goals.size and every corner, goal in goals {
    Goal { neighbors, aim } = goal
    error = errors[corner]
    match aim {
      :closed => identical(
        error,
        fan_angle(circles.map(circle => circle.radius), corner, neighbors, neighbors.size) - tau,
      )
      :free => error == 0.0
      :exactly(wanted) => identical(error, swept_angle(circles, corner, neighbors) - wanted)
      :at_most(limit) => if swept_angle(circles, corner, neighbors) < limit {
        error == 0.0
      } else {
        identical(error, swept_angle(circles, corner, neighbors) - limit)
      }
    }
  }
}

// Errors that are measured by a boundary's goals are that boundary's true errors.
pub proof fn goals_give_true_errors(
  goals: [Goal],
  pattern: Pattern,
  boundary: Boundary,
  circles: [Circle],
  errors: [F64],
) {
  require fits(pattern, boundary)
  require are_goals_of(goals, pattern, boundary, circles), are_errors_from(goals, circles, errors)

  claim are_true_angle_errors(pattern, boundary, circles, errors)
}
