// Prints an SVG picture. Its top row is one pattern packed to three different boundaries, and a
// circle has the same color in each. Below is a ragged coast, before and after its overlaps are
// cured.

import circles { Bounds, Condition, NotPacked, Packing, Pattern, Subdivision, Triangle }
import markup
import math { pi }
import random

const panel_size = 400.0
const margin = 16.0

fn main() {
  panels = draw_three_boundaries() + draw_coast()
  picture: Html = """
    <svg xmlns="http://www.w3.org/2000/svg" viewBox="0 0 {3.0 * panel_size} {2.0 * panel_size}">
    {panels}</svg>
    """
  Console.print(picture.text())
}

fn draw_three_boundaries() -> List<Html> {
  // Corner 0 has five neighbors around it. Each subdivision cuts every triangle into four.
  flower = Pattern([[0, 1, 2], [0, 2, 3], [0, 3, 4], [0, 4, 5], [0, 5, 1]])
  var fine = Subdivision { pattern: flower, boundary: circles.equal_radii(flower, 1.0) }
  for _ in 0..3 { fine = circles.subdivide(fine.pattern, fine.boundary) }

  // The first corners keep their numbers, so four of them can be made the corners of a rectangle.
  pattern = fine.pattern
  rectangle = Map.of(pattern.boundary, corner => {
    (corner, Condition.angle(if 1 <= corner <= 4 { pi / 2.0 } else { pi }))
  })

  var waves = circles.Boundary()
  for at, corner in pattern.boundary {
    waves[corner] = :radius(2.2.pow((6.0 * pi * F64(at) / F64(pattern.boundary.size)).cos()))
  }

  packings = [fine.boundary, rectangle, waves].map(boundary => circles.pack(pattern, boundary))
  colors = colors_by_place(packings[0])
  var panels = List<Html>()
  for at, packing in packings {
    Log.line(
      "{packing.circles.size} circles, {packing.rounds} rounds, worst gap {packing.worst_gap()}"
    )
    panels.append(draw(packing, colors, F64(at) * panel_size, 0.0))
  }

  panels
}

// Inland circles are green, those on the coast are blue, and those that had to grow are orange.
fn draw_coast() -> List<Html> {
  pattern = ragged_map(80)
  before = circles.pack(pattern, circles.equal_radii(pattern, 1.0)) catch NotPacked(refused) {
    Log.line("with equal radii, {refused}")
    refused.attempt
  }

  boundary = circles.least_radii(pattern, 1.0, 350.0.to_radians())
  after = circles.pack_without_overlap(pattern, boundary).packing

  // The colors are see-through, so that an overlap shows.
  colors: List<Text> = List.filled_by(pattern.corner_count, corner => {
    if pattern.is_inner(corner) { return "rgba(60,160,80,0.6)" }
    if after.circles[corner].radius > 1.0 { "rgba(240,130,20,0.6)" } else { "rgba(40,110,210,0.6)" }
  })

  draw(before, colors, 0.5 * panel_size, panel_size)
    + draw(after, colors, 1.5 * panel_size, panel_size)
}

// Each step adds a triangle on the coast, either with a new place or across one that's then inland.
fn ragged_map(places: Int) -> Pattern {
  var rng = random.new(3), triangles: List<Triangle> = [[0, 1, 2]], coast: List<Int> = [0, 1, 2]
  var added = 3
  while added < places {
    at = rng.below(coast.size)
    (a, b, c) = (coast[at], coast[(at + 1) % coast.size], coast[(at + 2) % coast.size])
    if rng.chance(0.5) and not triangles.any(triangle => triangle.has(a) and triangle.has(c)) {
      triangles.push([a, c, b])
      _ = coast.remove((at + 1) % coast.size)
    } else {
      triangles.push([a, added, b])
      coast.insert(at + 1, added)
      added += 1
    }
  }

  Pattern(triangles)
}

// The hue goes around corner 0, and the colors get lighter toward it.
fn colors_by_place(packing: Packing) -> List<Text> {
  (middle, rim) = (packing.circles[0], packing.circles[1])
  packing.circles.map(circle => {
    (x, y) = (circle.x - middle.x, circle.y - middle.y)
    distance = x.hypot(y) / (rim.x - middle.x).hypot(rim.y - middle.y)
    hue = y.atan2(x).to_degrees() + 180.0
    "hsl({hue.to_fixed(0)},70%,{(85.0 - 40.0 * distance).to_fixed(0)}%)"
  })
}

// Fits the packing into a square panel. SVG's y points down, so it's the negative of ours.
fn draw(packing: Packing, colors: [Text], left: F64, top: F64) -> List<Html> {
  panel = Bounds {
    min_x: left + margin,
    min_y: -(top + panel_size - margin),
    max_x: left + panel_size - margin,
    max_y: -(top + margin),
  }

  var shapes = List<Html>()
  for corner, circle in packing.fit(panel).packing.circles {
    (x, y, r) = (circle.x, -circle.y, circle.radius)
    shapes.push(
      "<circle cx='{x.to_fixed(2)}' cy='{y.to_fixed(2)}' r='{r.to_fixed(2)}' fill='{colors[corner]}'/>\n"
    )
  }

  shapes
}
