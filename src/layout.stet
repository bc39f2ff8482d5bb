// Finds where each circle goes, once the radii are known.

import math { pi, tau }
import ./angles { angle }
import ./pattern { Pattern }
import ./total { Total }

pub data Circle { x: F64, y: F64, radius: F64 }

// A way to reach a corner. `heading` is the direction of its last edge, which leaves `parent`.
type Route { length: F64, corner: Int, parent: Int?, heading: F64 }

// Puts the smallest circle at the origin, and the boundary's first edge along the x axis.
//
// Floats are finest near the origin, and each circle is placed by the shortest route from there, so
// a cluster of tiny circles never inherits the rounding of a large one. Directions are added up
// from the radii, since taking them from centers that are already placed would magnify errors.
pub fn lay_out(pattern: Pattern, radii: [F64]) -> List<Circle> {
  require radii.size == pattern.corner_count

  claim result.size == radii.size
  claim every corner, circle in result { identical(circle.radius, radii[corner]) }

  smallest = radii.find_min_by(radius => radius) else panic("a pattern has corners")
  var circles = radii.map(radius => Circle { x: 0.0, y: 0.0, radius })
  var is_placed = List.filled(radii.size, false), shortest = List.filled(radii.size, F64.infinity())
  var routes = Heap<Route>()
  routes.push(Route { length: 0.0, corner: smallest, parent: none, heading: 0.0 }, is_shorter)
  while routes.pop(is_shorter) is some(route) {
    corner = route.corner
    if is_placed[corner] { continue }

    is_placed[corner] = true
    if route.parent is some(parent) {
      distance = radii[parent] + radii[corner]
      circles[corner].x = circles[parent].x + distance * route.heading.cos()
      circles[corner].y = circles[parent].y + distance * route.heading.sin()
    }

    headings = headings_from(pattern, radii, route)
    for at, neighbor in pattern.neighbors(corner) {
      // Every step adds rounding, so the root favors one long step over a great many short ones.
      length = route.length + (radii[corner] + radii[neighbor]).sqrt()
      if is_placed[neighbor] or length > shortest[neighbor] { continue }

      shortest[neighbor] = length
      routes.push(
        Route { length, corner: neighbor, parent: corner, heading: headings[at] },
        is_shorter,
      )
    }
  }

  first = circles[pattern.boundary[0]]
  second = circles[pattern.boundary[1]]
  rotate(edit circles, -(second.y - first.y).atan2(second.x - first.x))
  circles
}

fn is_shorter(a: Route, b: Route) -> Bool { a.length < b.length }

// The direction from the route's corner to each of its neighbors.
fn headings_from(pattern: Pattern, radii: [F64], route: Route) -> List<F64> {
  neighbors = pattern.neighbors(route.corner)
  var turns: List<F64> = [0.0], turned = Total()
  for at in 1..neighbors.size {
    turned.add(angle(radii[route.corner], radii[neighbors[at - 1]], radii[neighbors[at]]))
    turns.push(turned.value)
  }

  parent = route.parent else return turns
  back = turns[neighbors.find(parent) else panic("contacts go both ways")]
  turns.map(turn => (route.heading + pi + (turn - back)).floor_mod(tau))
}

fn rotate(edit circles: [Circle], turn: F64) {
  (cos, sin) = (turn.cos(), turn.sin())
  for edit circle in circles {
    (circle.x, circle.y) = (circle.x * cos - circle.y * sin, circle.x * sin + circle.y * cos)
  }
}
