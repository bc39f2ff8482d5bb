// The room that circles take up, and whether any two compete for it.

import ./inspection { is_overlapping }
import ./layout { Circle }

pub data Bounds { min_x: F64, min_y: F64, max_x: F64, max_y: F64 }

type Numbered { corner: Int, circle: Circle }

// A group of up to this many circles isn't worth halving.
const small_group = 8

pub fn bounds(circles: [Circle]) -> Bounds {
  far = F64.infinity()
  var box = Bounds { min_x: far, min_y: far, max_x: -far, max_y: -far }
  for Circle { x, y, radius } in circles {
    box = Bounds {
      min_x: min(box.min_x, x - radius),
      min_y: min(box.min_y, y - radius),
      max_x: max(box.max_x, x + radius),
      max_y: max(box.max_y, y + radius),
    }
  }

  box
}

pub fn find_overlap(circles: [Circle], tolerance: F64) -> (Int, Int)? {
  // A failed attempt can have circles that aren't finite, and one would spoil its group's bounds.
  var all = List<Numbered>()
  for corner, circle in circles {
    if circle.x.is_finite() and circle.y.is_finite() and circle.radius.is_finite() {
      all.push(Numbered { corner, circle })
    }
  }

  find_overlap_between(all, all, tolerance)
}

// Halves the group again and again, and each time keeps only the others that reach its bounds. So a
// circle is only compared with those near it, whatever shape they all make.
fn find_overlap_between(
  take group: List<Numbered>,
  others: [Numbered],
  tolerance: F64,
) -> (Int, Int)? {
  decreases group.size

  box = bounds(group.map(member => member.circle))
  near = others.filter(other => box.meets(other.circle))
  if group.size <= small_group { return try_every_pair(group, near, tolerance) }

  is_tall = box.max_y - box.min_y > box.max_x - box.min_x
  group.sort_by(member => if is_tall { member.circle.y } else { member.circle.x })
  second_half = group.split_off(group.size / 2)
  find_overlap_between(group, near, tolerance)
    else find_overlap_between(second_half, near, tolerance)
}

fn try_every_pair(group: [Numbered], others: [Numbered], tolerance: F64) -> (Int, Int)? {
  for a in group {
    for b in others {
      if a.corner < b.corner and is_overlapping(a.circle, b.circle, tolerance) {
        return (a.corner, b.corner)
      }
    }
  }

  none
}

// Says whether the square around the circle shares a point with these bounds.
fn Bounds.meets(self, circle: Circle) -> Bool {
  Circle { x, y, radius } = circle
  @min_x <= x + radius and x - radius <= @max_x and @min_y <= y + radius and y - radius <= @max_y
}
