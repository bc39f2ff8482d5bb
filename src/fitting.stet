// Scales and moves circles to fill a rectangle.

import ./extent { Bounds }
import ./inspection { is_in_range }
import ./layout { Circle }

pub data Scaled { circles: List<Circle>, factor: F64 }

// A difference is only finite if both of its numbers are.
pub fn is_rectangle(box: Bounds) -> Bool {
  0.0 < width(box) < F64.infinity() and 0.0 < height(box) < F64.infinity()
}

// Makes the circles as large as fits, and centers their bounds. Returns none if the factor, or
// every circle, is out of the range in which floats have all of their digits.
pub fn scale_into(circles: [Circle], rectangle: Bounds) -> Scaled? {
  if not circles.any(is_in_range) { return none }

  // Measuring from the smallest circle keeps the digits of the specks around it, wherever an
  // earlier fit has left them. At a quarter of the size, no width can overflow.
  smallest = try circles.min_by(circle => circle.radius)
  quarters = circles.map(Circle { x, y, radius } => {
    Circle { x: x / 4.0 - smallest.x / 4.0, y: y / 4.0 - smallest.y / 4.0, radius: radius / 4.0 }
  })

  box = extent.bounds(quarters)
  factor = min(width(rectangle) / 4.0 / width(box), height(rectangle) / 4.0 / height(box))
  if not (F64.smallest_normal() <= factor < F64.infinity()) { return none }

  start_x = middle_x(rectangle) - middle_x(box) * factor * 4.0
  start_y = middle_y(rectangle) - middle_y(box) * factor * 4.0
  scaled = List.filled_by(circles.size, corner => Circle {
    x: start_x + quarters[corner].x * factor * 4.0,
    y: start_y + quarters[corner].y * factor * 4.0,
    radius: circles[corner].radius * factor,
  })

  Scaled { circles: scaled, factor }
}

fn width(box: Bounds) -> F64 { box.max_x - box.min_x }

fn height(box: Bounds) -> F64 { box.max_y - box.min_y }

// Adding the two sides could overflow.
fn middle_x(box: Bounds) -> F64 { box.min_x + width(box) / 2.0 }

fn middle_y(box: Bounds) -> F64 { box.min_y + height(box) / 2.0 }
