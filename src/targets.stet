// What each corner's angle aims for while the radii are adjusted.
//
// A corner is either free or held. A free one has a target, which is the angle that its triangles
// should add up to. A held one has none, and its radius stays as it is.

import math { tau }
import ./boundary { Boundary, excess_angle, has_only_angles, keeps_given, keeps_least }
import ./newton { Descent }
import ./pattern { Pattern }

// How much each given angle and each limit is widened, so that they close the outline.
//
// With no plain radius, they may miss that by up to the tolerance. If one corner took up the
// difference, the radii would depend on the numbering, so it's shared equally.
pub type Closing { per_angle: F64, per_limit: F64 }

pub fn Closing.new(boundary: Boundary) -> Closing {
  shortfall = if excess_angle(boundary) is some(excess) { -excess } else { 0.0 }
  limit_count = boundary.count((_, condition) => condition is :at_least(_, _))
  if limit_count == 0 {
    return Closing { per_angle: shortfall / F64(boundary.size), per_limit: 0.0 }
  }

  // A corner may stay under its limit, so limits that are more than enough aren't narrowed.
  Closing { per_angle: 0.0, per_limit: max(shortfall, 0.0) / F64(limit_count) }
}

// A corner's target whenever it's free. One with a plain radius never is.
pub fn Closing.target(self, boundary: Boundary, corner: Int) -> F64? {
  match boundary.get(corner) {
    none => tau
    some(:angle(wanted)) => wanted + @per_angle
    some(:at_least(_, limit)) => limit + @per_limit
    some(:radius(_)) => none
  }
}

// At first, every corner with a plain or a least radius is held.
pub fn first_targets(pattern: Pattern, boundary: Boundary, closing: Closing) -> List<F64?> {
  var targets = List.filled_by(pattern.corner_count, corner => {
    if boundary.get(corner) is some(:at_least(_, _)) {
      none
    } else {
      closing.target(boundary, corner)
    }
  })

  // Some radius has to fix the size. That corner's angle is then settled by all of the others.
  if has_only_angles(boundary) { targets[pattern.boundary[0]] = none }
  targets
}

// Says that the radii are ones that the boundary allows, and that no step can change a plain one.
pub spec fn is_allowed(boundary: Boundary, descent: Descent) -> Bool {
  keeps_given(boundary, descent.radii)
    and keeps_least(boundary, descent.radii)
    and holds_given(boundary, descent.targets)
}

// Says that no corner with a plain radius has a target.
pub spec fn holds_given(boundary: Boundary, targets: [F64?]) -> Bool {
  every corner, condition in boundary {
    if condition is :radius(_) { 0 <= corner < targets.size and targets[corner] is none }
  }
}
