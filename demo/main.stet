// Packs one pattern to three different boundaries, and prints the results as an SVG picture. A
// circle has the same color in each.

import circles { Condition, Packing, Pattern, Subdivision }
import markup
import math { pi }

const panel_size = 400.0
const margin = 16.0

fn main() {
  // Corner 0 has five neighbors around it. Each subdivision cuts every triangle into four.
  flower = Pattern([[0, 1, 2], [0, 2, 3], [0, 3, 4], [0, 4, 5], [0, 5, 1]])
  var fine = Subdivision { pattern: flower, boundary: circles.equal_radii(flower, 1.0) }
  for _ in 0..3 { fine = circles.subdivide(fine.pattern, fine.boundary) }

  // The first corners keep their numbers, so four of them can be made the corners of a rectangle.
  pattern = fine.pattern
  rectangle = Map.of(pattern.boundary, corner => {
    (corner, Condition.angle(if 1 <= corner <= 4 { pi / 2.0 } else { pi }))
  })

  var waves = circles.Boundary()
  for at, corner in pattern.boundary {
    waves[corner] = :radius(2.2.pow((6.0 * pi * F64(at) / F64(pattern.boundary.size)).cos()))
  }

  packings = [fine.boundary, rectangle, waves].map(boundary => circles.pack(pattern, boundary))
  colors = colors_by_place(packings[0])
  var panels = List<Html>()
  for at, packing in packings {
    Log.line(
      "{packing.circles.size} circles, {packing.rounds} rounds, worst gap {packing.worst_gap()}"
    )
    panels.append(draw(packing, colors, F64(at) * panel_size))
  }

  picture: Html = """
    <svg xmlns="http://www.w3.org/2000/svg" viewBox="0 0 {3.0 * panel_size} {panel_size}">
    {panels}</svg>
    """
  Console.print(picture.text())
}

// The hue goes around corner 0, and the colors get lighter toward it.
fn colors_by_place(packing: Packing) -> List<Text> {
  (middle, rim) = (packing.circles[0], packing.circles[1])
  packing.circles.map(circle => {
    (x, y) = (circle.x - middle.x, circle.y - middle.y)
    distance = x.hypot(y) / (rim.x - middle.x).hypot(rim.y - middle.y)
    hue = y.atan2(x).to_degrees() + 180.0
    "hsl({hue.to_fixed(0)},70%,{(85.0 - 40.0 * distance).to_fixed(0)}%)"
  })
}

// Fits the packing into a square panel. SVG's y points down, so it's flipped.
fn draw(packing: Packing, colors: [Text], left: F64) -> List<Html> {
  box = packing.bounds()
  scale = (panel_size - 2.0 * margin) / max(box.max_x - box.min_x, box.max_y - box.min_y)
  var shapes = List<Html>()
  for corner, circle in packing.circles {
    x = left + panel_size / 2.0 + scale * (circle.x - (box.min_x + box.max_x) / 2.0)
    y = panel_size / 2.0 - scale * (circle.y - (box.min_y + box.max_y) / 2.0)
    r = scale * circle.radius
    shapes.push(
      "<circle cx='{x.to_fixed(2)}' cy='{y.to_fixed(2)}' r='{r.to_fixed(2)}' fill='{colors[corner]}'/>\n"
    )
  }

  shapes
}
