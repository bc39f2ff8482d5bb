// The room that circles take up, and whether any two compete for it.

import ./layout { Circle }
import ./measures { is_overlapping, overlap }

pub data Bounds { min_x: F64, min_y: F64, max_x: F64, max_y: F64 }

type Numbered { corner: Int, circle: Circle }

// A group of up to this many circles isn't worth halving.
const small_group = 8

// Says that no two finite circles overlap. It leaves out those whose squares don't even meet, which
// only rounding could make seem to.
pub spec fn are_apart(circles: [Circle], tolerance: F64) -> Bool {
  every first, a in circles {
    every second, b in circles {
      if first < second and is_finite(a) and is_finite(b) { not compete(a, b, tolerance) }
    }
  }
}

spec fn compete(a: Circle, b: Circle, tolerance: F64) -> Bool {
  a.x - a.radius <= b.x + b.radius
    and b.x - b.radius <= a.x + a.radius
    and a.y - a.radius <= b.y + b.radius
    and b.y - b.radius <= a.y + a.radius
    and overlap(a, b, tolerance)
}

spec fn is_finite(circle: Circle) -> Bool {
  circle.x.is_finite() and circle.y.is_finite() and circle.radius.is_finite()
}

spec fn Bounds.holds(self, circle: Circle) -> Bool {
  @min_x <= circle.x - circle.radius
    and circle.x + circle.radius <= @max_x
    and @min_y <= circle.y - circle.radius
    and circle.y + circle.radius <= @max_y
}

// Says that what a search returned is right: a pair that overlaps, or none if no pair does.
spec fn is_search_right(
  found: (Int, Int)?,
  group: [Numbered],
  others: [Numbered],
  tolerance: F64,
) -> Bool {
  if found is some((first, second)) {
    first < second and any a in group {
      any b in others {
        a.corner == first and b.corner == second and overlap(a.circle, b.circle, tolerance)
      }
    }
  } else {
    every a in group {
      every b in others {
        not (a.corner < b.corner and compete(a.circle, b.circle, tolerance))
      }
    }
  }
}

pub fn bounds(circles: [Circle]) -> Bounds {
  claim if circles.all(circle => is_finite(circle)) {
    every circle in circles { result.holds(circle) }
  }

  far = F64.infinity()
  var box = Bounds { min_x: far, min_y: far, max_x: -far, max_y: -far }
  for Circle { x, y, radius } in circles {
    box = Bounds {
      min_x: min(box.min_x, x - radius),
      min_y: min(box.min_y, y - radius),
      max_x: max(box.max_x, x + radius),
      max_y: max(box.max_y, y + radius),
    }
  }

  box
}

pub fn find_overlap(circles: [Circle], tolerance: F64) -> (Int, Int)? {
  claim if result is none { are_apart(circles, tolerance) }
  claim if result is some((first, second)) {
    0 <= first < second < circles.size and overlap(circles[first], circles[second], tolerance)
  }

  // A failed attempt can have circles that aren't finite, and one would spoil its group's bounds.
  var all = List<Numbered>()
  for corner, circle in circles {
    invariant every member in all {
      0 <= member.corner < corner
        and identical(member.circle, circles[member.corner])
        and is_finite(member.circle)
    }

    invariant every done in 0..corner {
      if is_finite(circles[done]) {
        any member in all { member.corner == done }
      }
    }

    if circle.x.is_finite() and circle.y.is_finite() and circle.radius.is_finite() {
      all.push(Numbered { corner, circle })
    }
  }

  find_overlap_between(all, all, tolerance)
}

// Halves the group again and again, and each time keeps only the others that reach its bounds. So a
// circle is only compared with those near it, whatever shape they all make.
fn find_overlap_between(
  take group: List<Numbered>,
  others: [Numbered],
  tolerance: F64,
) -> (Int, Int)? {
  proved require every member in group { is_finite(member.circle) }

  claim is_search_right(result, old group, others, tolerance)
  decreases group.size

  box = bounds(group.map(member => member.circle))
  near = others.filter(other => box.meets(other.circle))
  if group.size <= small_group { return try_every_pair(group, near, tolerance) }

  is_tall = box.max_y - box.min_y > box.max_x - box.min_x
  group.sort_by(member => if is_tall { member.circle.y } else { member.circle.x })
  second_half = group.split_off(group.size / 2)
  find_overlap_between(group, near, tolerance)
    else find_overlap_between(second_half, near, tolerance)
}

fn try_every_pair(group: [Numbered], others: [Numbered], tolerance: F64) -> (Int, Int)? {
  claim is_search_right(result, group, others, tolerance)

  for a in group {
    for b in others {
      if a.corner < b.corner and is_overlapping(a.circle, b.circle, tolerance) {
        return (a.corner, b.corner)
      }
    }
  }

  none
}

// Says whether the square around the circle shares a point with these bounds.
fn Bounds.meets(self, circle: Circle) -> Bool {
  Circle { x, y, radius } = circle
  @min_x <= x + radius and x - radius <= @max_x and @min_y <= y + radius and y - radius <= @max_y
}
