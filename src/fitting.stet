// Scales and moves circles to fill a rectangle.

import ./extent { Bounds }
import ./layout { Circle }
import ./measures { is_in_range }

pub data Scaled { circles: List<Circle>, factor: F64 }

// A difference is only finite if both of its numbers are.
pub fn is_good_rectangle(box: Bounds) -> Bool {
  claim result == is_good_rectangle_spec(box)

  0.0 < width(box) < F64.infinity() and 0.0 < height(box) < F64.infinity()
}

// Makes the circles as large as fits, and centers their bounds. Returns none if the factor, or
// every circle, is out of the range in which floats have all of their digits.
pub fn scale_into(circles: [Circle], rectangle: Bounds) -> Scaled? {
  claim if result is some(scaled) { is_scaled(scaled.circles, circles, scaled.factor) }

  if not circles.any(is_in_range) { return none }

  // Measuring from the smallest circle keeps the digits of the specks around it, wherever an
  // earlier fit has left them. At a quarter of the size, no width can overflow.
  smallest = try circles.min_by(circle => circle.radius)
  quarters = circles.map(Circle { x, y, radius } => {
    Circle { x: x / 4.0 - smallest.x / 4.0, y: y / 4.0 - smallest.y / 4.0, radius: radius / 4.0 }
  })

  box = extent.bounds(quarters)
  factor = min(width(rectangle) / 4.0 / width(box), height(rectangle) / 4.0 / height(box))
  if not (F64.smallest_normal() <= factor < F64.infinity()) { return none }

  start_x = middle_x(rectangle) - middle_x(box) * factor * 4.0
  start_y = middle_y(rectangle) - middle_y(box) * factor * 4.0
  scaled = List.filled_by(circles.size, corner => Circle {
    x: start_x + quarters[corner].x * factor * 4.0,
    y: start_y + quarters[corner].y * factor * 4.0,
    radius: circles[corner].radius * factor,
  })

  prove every corner, circle in circles {
    is_moved(scaled[corner], circle, smallest, (start_x, start_y), factor)
  }

  Scaled { circles: scaled, factor }
}

fn width(box: Bounds) -> F64 { box.max_x - box.min_x }

fn height(box: Bounds) -> F64 { box.max_y - box.min_y }

// Adding the two sides could overflow.
fn middle_x(box: Bounds) -> F64 { box.min_x + width(box) / 2.0 }

fn middle_y(box: Bounds) -> F64 { box.min_y + height(box) / 2.0 }

// The rest is how claims state what the code above checks and does.

// Says that the four numbers are finite, and that the width and height are positive and finite.
pub spec fn is_good_rectangle_spec(box: Bounds) -> Bool {
  box.min_x.is_finite()
    and box.max_x.is_finite()
    and box.min_y.is_finite()
    and box.max_y.is_finite()
    and box.max_x - box.min_x > 0.0
    and box.max_y - box.min_y > 0.0
    and (box.max_x - box.min_x).is_finite()
    and (box.max_y - box.min_y).is_finite()
}

// Says that one positive factor has scaled every radius, and every center's offset from one of the
// circles. The offsets are worked out in quarters, which only matters at the ends of a float's
// range.
pub spec fn is_scaled(after: [Circle], before: [Circle], factor: F64) -> Bool {
  0.0 < factor < F64.infinity() and after.size == before.size and any from in before {
    any to: (F64, F64) {
      every corner, circle in before { is_moved(after[corner], circle, from, to, factor) }
    }
  }
}

spec fn is_moved(after: Circle, before: Circle, from: Circle, to: (F64, F64), factor: F64) -> Bool {
  identical(after.radius, before.radius * factor)
    and identical(after.x, to.0 + (before.x / 4.0 - from.x / 4.0) * factor * 4.0)
    and identical(after.y, to.1 + (before.y / 4.0 - from.y / 4.0) * factor * 4.0)
}
