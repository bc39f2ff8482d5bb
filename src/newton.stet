// Adjusts the free radii toward their corners' targets.
//
// Every step adjusts them all together, by Newton's method on their logarithms. The angles' errors
// are the slope of a convex function of those (Colin de Verdière, 1991), so there's at most one
// answer, and going downhill leads to it from any start.

import math
import ./angles { angle_sum, sensitivity }
import ./linear { Link, Matrix }
import ./pattern { Pattern }

// No step changes a radius's logarithm by more than this.
const longest_step = 4.0

// A step that still doesn't help after this many halvings is lost in rounding.
const max_halvings = 20

// A typical error below this should collapse in one step, so if it doesn't, it's only rounding.
const nearly_settled = 1e-11

// About the error that rounding leaves in one corner's angle.
const settled_error = 2e-16

// The radii on their way to one set of targets. Whoever changes either has to `restart` it.
pub type Descent {
  pub radii: List<F64>,
  pub targets: List<F64?>,
  // How far the radii make each corner's angle exceed its target.
  pub readonly errors: List<F64> = [],
  typical_error: F64 = 0.0,
  // The least typical error on the way to these targets.
  least_error: F64 = 0.0,
  // The last step didn't help, or only by as much as rounding could.
  is_stalled: Bool = false,
}

// Radii that a step might end at, with their errors.
type Trial { radii: List<F64>, errors: List<F64>, typical_error: F64 }

pub fn Descent.new(pattern: Pattern, take radii: List<F64>, take targets: List<F64?>) -> Descent {
  var descent = Descent { radii, targets }
  descent.restart(pattern)
  descent
}

// Measures the errors again, and forgets the progress toward the earlier targets.
pub fn Descent.restart(edit self, pattern: Pattern) {
  @errors = target_errors(pattern, @targets, @radii)
  @typical_error = typical(@errors)
  (@least_error, @is_stalled) = (@typical_error, false)
}

// Says that another step toward these targets wouldn't help.
pub fn Descent.is_settled(self) -> Bool { @is_stalled or not (@typical_error > settled_error) }

// Takes one step, and says if it did. If no part of the step helps, the radii are settled as they
// are.
pub fn Descent.step(edit self, pattern: Pattern) -> Bool {
  claim keeps_held(old @radii, @radii, @targets)
  claim result or identical(@radii, old @radii)

  trial = @go_downhill(pattern, @newton_step(pattern)) else {
    @is_stalled = true
    return false
  }

  Trial { radii, errors, typical_error } = take trial
  @radii = radii
  @errors = errors
  @typical_error = typical_error
  @is_stalled = @least_error / 2.0 < typical_error < nearly_settled
  @least_error = min(@least_error, typical_error)
  true
}

// Returns how much to add to each radius's logarithm, which is exactly 0 for one that's held.
fn Descent.newton_step(self, pattern: Pattern) -> List<F64> {
  claim result.size == @targets.size

  // A rough step will do while the radii are far off, and again when little but rounding is left.
  accuracy = min(0.1, max(@typical_error, 0.1 * settled_error / @typical_error))
  newton_matrix(pattern, @targets, @radii, @errors).solve(@errors, accuracy)
}

// Takes as much of the step as helps. It helps if the convex function is still falling where it
// ends, or if it halves the least error so far.
fn Descent.go_downhill(self, pattern: Pattern, step: [F64]) -> Trial? {
  claim if result is some(next) { keeps_held(@radii, next.radii, @targets) }

  var share = 1.0
  for _ in 0..=max_halvings {
    radii = List.filled_by(@radii.size, corner => {
      radius = @radii[corner]
      if @targets[corner] is none { radius } else { radius * (share * step[corner]).exp() }
    })

    errors = target_errors(pattern, @targets, radii)
    typical_error = typical(errors)
    if math.dot(errors, step) > 0.0 or typical_error < @least_error / 2.0 {
      return Trial { radii, errors, typical_error }
    }

    share /= 2.0
  }

  none
}

// How far each corner's angle is over its target, or 0 if it has none.
pub fn target_errors(pattern: Pattern, targets: [F64?], radii: [F64]) -> List<F64> {
  List.filled_by(radii.size, corner => {
    if targets[corner] is some(target) { angle_sum(pattern, radii, corner) - target } else { 0.0 }
  })
}

// The root of the errors' mean square.
pub fn typical(errors: [F64]) -> F64 { (math.dot(errors, errors) / F64(errors.size)).sqrt() }

// How fast each angle that has a target narrows as the logarithms of the radii grow.
pub fn newton_matrix(pattern: Pattern, targets: [F64?], radii: [F64], errors: [F64]) -> Matrix {
  var matrix = Matrix { diagonal: List.filled(targets.size, 1.0), links: [] }
  for corner, target in targets {
    if target is none { continue }

    // Starting from here keeps the step within `longest_step`, and fades as the errors do.
    var diagonal = errors[corner].abs() / longest_step
    for at, neighbor in pattern.neighbors(corner) {
      weight = sensitivity(pattern, radii, corner, at)
      diagonal += weight
      if corner < neighbor and targets[neighbor] is not none {
        matrix.links.push(Link { low: corner, high: neighbor, weight })
      }
    }

    matrix.diagonal[corner] = diagonal
  }

  matrix
}

// Says that there are as many radii as before, and that each one without a target is unchanged.
pub spec fn keeps_held(before: [F64], after: [F64], targets: [F64?]) -> Bool {
  after.size == before.size and every corner, radius in after {
    if targets.get(corner) is some(none) { identical(before[corner], radius) }
  }
}
