// Foresees which circles will grow, and how far, where guessing at them has been slow.
//
// This is an interior-point method. Every circle that may grow is kept a little over its least
// radius, and is given a little room under its limit. In the answer, each has only one of the two,
// so Newton's method shrinks their products toward 0, all at the same pace. That takes a few dozen
// steps, whatever the shape and its numbering, since no step has to decide which circles grow.

import math
import ./newton { newton_matrix, target_errors, typical }
import ./pattern { Pattern }

// If it takes more steps than this, the limits are impossible, or floats can't hold the answer.
const max_steps = 100

// It ends when growth times room is this small on average, so that one of them is rounding.
const goal = 1e-22

// Growth and room have to start well over 0, or the first steps would be cut short. So each circle
// starts about a tenth larger than it is. The extra room, in radians, is shared among them all, so
// that it bends a long outline no more than a short one.
const extra_growth = 0.1
const extra_room = 1.0

// Each step aims to leave between these shares of the mean product. Aiming lower runs some growth
// or room into 0, which cuts the step short, and aiming higher gains too little.
const boldest_aim = 0.05
const mildest_aim = 0.5

// A step's equations are solved to this share of their errors at least, and more finely as the aim
// nears 0. But no error need be under `finest_error`, which is far below an angle's rounding.
const roughest_accuracy = 0.01
const finest_error = 1e-17

// No step changes a radius's logarithm by more than this, since the equations only hold nearby.
const longest_change = 1.0

// No step uses up more than this share of any circle's growth or room.
const most_used = 0.99

// A full step takes at least half from each product. That comes from the room of a circle that
// grows, and from the growth of one that doesn't. One that ends right at its limit loses a quarter
// or more of both, and doesn't grow either. So growth is fading if it loses over this share.
const fading_share = 0.2

// A circle that may grow. `growth` is the logarithm of its radius over the least one, and `room` is
// how far its angle is meant to be under its limit. Both stay over 0.
type Bounded { corner: Int, least: F64, growth: F64, room: F64, is_fading: Bool = false }

// Returns radii that are near the answer, with exactly the least radius for each circle that won't
// grow. Each corner in `leasts` has to have its limit as its target.
pub fn forecast(
  pattern: Pattern,
  targets: [F64?],
  leasts: Map<Int, F64>,
  take radii: List<F64>,
) -> List<F64>? {
  first_errors = target_errors(pattern, targets, radii)
  var circles = leasts.map((corner, least) => Bounded {
    corner,
    least,
    growth: (radii[corner] / least).ln() + extra_growth,
    room: max(-first_errors[corner], 0.0) + extra_room / F64(leasts.size),
  })

  var share = 1.0
  for _ in 0..max_steps {
    for circle in circles { radii[circle.corner] = circle.least * circle.growth.exp() }

    mean = math.sum_of(circles, circle => circle.growth * circle.room) / F64(circles.size)
    if mean < goal { return smallest_radii(targets, circles, radii) }

    // After a short step, the products are uneven, and a modest aim lets them even out.
    aim = mean * (1.0 - share).powi(2).clamp(boldest_aim, mildest_aim)
    share = take_step(pattern, targets, aim, edit circles, edit radii)
  }

  none
}

// Moves toward meeting every target with each growth times its room at `aim`. Returns the share of
// the way that it could go.
fn take_step(
  pattern: Pattern,
  targets: [F64?],
  aim: F64,
  edit circles: [Bounded],
  edit radii: [F64],
) -> F64 {
  var errors = target_errors(pattern, targets, radii)
  for circle in circles { errors[circle.corner] += circle.room }

  var matrix = newton_matrix(pattern, targets, radii, errors)
  for Bounded { corner, growth, room, .. } in circles {
    matrix.diagonal[corner] += room / growth
    errors[corner] += aim / growth - room
  }

  step = matrix.solve(errors, min(roughest_accuracy, max(aim, finest_error) / typical(errors)))
  room_step = circles.map(c => (aim - c.room * step[c.corner]) / c.growth - c.room)

  var share = 1.0
  for change in step { share = min(share, longest_change / change.abs()) }
  for at, circle in circles {
    loss = max(-step[circle.corner] / circle.growth, -room_step[at] / circle.room)
    if loss > 0.0 { share = min(share, most_used / loss) }
  }

  for corner, change in step { radii[corner] *= (share * change).exp() }
  for at, edit circle in circles {
    circle.is_fading = step[circle.corner] < -fading_share * circle.growth
    circle.growth += share * step[circle.corner]
    circle.room += share * room_step[at]
  }

  share
}

// Puts each circle whose growth is fading away at its least radius.
fn smallest_radii(targets: [F64?], circles: [Bounded], take radii: List<F64>) -> List<F64> {
  // With no plain radius, limits that just close the outline are met at any size.
  if targets.all(target => target is not none)
      and circles.min_by(circle => circle.growth) is some(lowest) {
    for edit radius in radii { radius /= lowest.growth.exp() }
    radii[lowest.corner] = lowest.least
  }

  for circle in circles {
    if circle.is_fading { radii[circle.corner] = circle.least }
  }

  radii
}
