// The equations for a step of Newton's method on the logarithms of the radii.

import ./angles { angle_sum, sensitivity }
import ./linear { Link, Matrix }
import ./pattern { Pattern }

// No round changes a radius's logarithm by more than this.
const longest_step = 4.0

// How far each corner's angle is over its target, or 0 if it has none.
pub fn target_errors(pattern: Pattern, targets: [F64?], radii: [F64]) -> List<F64> {
  List.filled_by(radii.size, corner => {
    if targets[corner] is some(target) { angle_sum(pattern, radii, corner) - target } else { 0.0 }
  })
}

// How fast each angle that has a target narrows as the logarithms of the radii grow.
pub fn newton_matrix(pattern: Pattern, targets: [F64?], radii: [F64], errors: [F64]) -> Matrix {
  var matrix = Matrix { diagonal: List.filled(targets.size, 1.0), links: [] }
  for corner, target in targets {
    if target is none { continue }

    // Starting from here keeps the step within `longest_step`, and fades as the errors do.
    var diagonal = errors[corner].abs() / longest_step
    for at, neighbor in pattern.neighbors(corner) {
      weight = sensitivity(pattern, radii, corner, at)
      diagonal += weight
      if corner < neighbor and targets[neighbor] is not none {
        matrix.links.push(Link { low: corner, high: neighbor, weight })
      }
    }

    matrix.diagonal[corner] = diagonal
  }

  matrix
}
