// The room that circles take up, and whether any two compete for it.

import ./inspection { gap }
import ./layout { Circle }

pub data Bounds { min_x: F64, min_y: F64, max_x: F64, max_y: F64 }

pub fn bounds(circles: [Circle]) -> Bounds {
  far = F64.infinity()
  var box = Bounds { min_x: far, min_y: far, max_x: -far, max_y: -far }
  for Circle { x, y, radius } in circles {
    box = Bounds {
      min_x: min(box.min_x, x - radius),
      min_y: min(box.min_y, y - radius),
      max_x: max(box.max_x, x + radius),
      max_y: max(box.max_y, y + radius),
    }
  }

  box
}

// Sweeps along the longer side, so that each circle is compared only with those abreast of it.
pub fn find_overlap(circles: [Circle], tolerance: F64) -> (Int, Int)? {
  box = bounds(circles)
  is_tall = box.max_y - box.min_y > box.max_x - box.min_x
  var swept = List<(Int, Circle)>()
  for corner, circle in circles {
    swept.push(
      (corner, if is_tall { Circle { ..circle, x: circle.y, y: circle.x } } else { circle })
    )
  }

  swept.sort_by(((_, circle)) => circle.x - circle.radius)
  for at, (first, a) in swept {
    for (second, b) in swept[at + 1..] {
      if b.x - b.radius > a.x + a.radius { break }
      if (b.y - a.y).abs() < a.radius + b.radius and gap(a, b) < -tolerance {
        return (min(first, second), max(first, second))
      }
    }
  }

  none
}
