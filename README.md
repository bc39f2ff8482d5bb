# circles
You know which bubbles, beads or map symbols should touch, and need sizes that make it possible. Give this Stet package a patch of triangles, whose corners stand for circles, and a radius or an angle for each corner on its boundary. It adjusts the other radii until each circle's neighbors close around it, lays the circles out, and returns their centers, their radii and the errors that remain.

Add it to a project with `stet add DIR local/circles`, where DIR is this folder.

```stet
import local/circles { Condition, Pattern }
import math { pi }

fn main() {
  // Corners are numbered from 0, and each triangle lists its own counterclockwise.
  pattern = Pattern([[0, 1, 2], [0, 2, 3], [0, 3, 4], [0, 4, 1]])

  // Four beads of radius 10 leave room for one of 4.142.
  packing = circles.pack(pattern, circles.equal_radii(pattern, 10.0))
  for corner, circle in packing.circles {
    Console.print("{corner}: {circle.radius.to_fixed(3)} at {circle.x.to_fixed(3)}, {circle.y.to_fixed(3)}")
  }

  // Or ask for a square, and fill it with more circles.
  square = Map.of(pattern.boundary, corner => (corner, Condition.angle(pi / 2.0)))
  finer = circles.subdivide(pattern, square)
  fine = circles.pack(finer.pattern, finer.boundary)
  Console.print("{fine.circles.size} circles, with a worst gap of {fine.worst_gap()}")
}
```

demo/main.stet draws one pattern packed three ways. Build it with `stet build demo/main.stet -o tmp/demo`, and run `tmp/demo > packing.svg`.

| Call | What it does |
|-|-|
| `Pattern(triangles)` | Checks the triangles. The result has `corner_count`, `boundary`, `neighbors(corner)`, `is_inner(corner)` and `edges()`. |
| `pack(pattern, boundary)` | Returns a `Packing`, with `circles`, `contacts` and their gaps, `angle_errors` and `rounds`. A third argument, as in `Options { tolerance: 1e-9, max_rounds: 50 }`, changes the defaults of 1e-6 and 500. |
| `equal_radii(pattern, radius)` | Makes the simplest boundary. In general, a boundary is a Map from each boundary corner to `:radius(r)` or `:angle(radians)`. |
| `subdivide(pattern, boundary)` | Cuts each triangle into four, and returns the finer pattern and its boundary. |
| `packing.worst_gap()`, `worst_angle_error()` | The largest errors. A gap is a share of the two circles' radii added together. |
| `packing.bounds()` | The rectangle that holds the circles. The smallest circle is at the origin, and angles alone give an outline that's 1 long, so move and scale the result to suit. |
| `packing.find_overlap()` | Two circles that overlap, if any do. Those that aren't neighbors can, when the boundary curls the patch onto itself. |

Each failure prints as a sentence, and says where the trouble is.
- `PatternError`: a badly numbered corner, two triangles that clash on an edge, a pinch, a separate piece, a hole, a handle or a closed surface.
- `BoundaryError`: a condition that's missing, stray or out of range, or angles that can't all be met.
- `NotPacked`: the circles missed the tolerance. It holds the `flaw`, and the `attempt` with its errors.

On one core, 100,000 circles in a grid take about half a second to pack, and a million take 5 to 8 seconds.

## What's proved, checked and tested
**Proved,** for calls that succeed:
- A pattern keeps the triangles that you gave, its corners are exactly those that they name, and no two of them lie on the same side of an edge.
- Each neighbor in a corner's list makes one of your triangles with the corner and the next neighbor, in the order that you gave.
- Every corner gets exactly one circle, and the radii that you gave come back unchanged.

**Checked on every call** of `pack`, with a proof that it can't succeed otherwise:
- Every circle has a finite center and a finite, positive radius.
- The circles on each edge of each triangle touch within the tolerance, as measured in floats from the centers and radii that you get.
- Every reported angle error is within the tolerance, every triangle passes a test for being counterclockwise, and each inner circle's neighbors pass one for going around it once. Those three measurements are themselves only tested.

**Only tested:**
- That a pattern is refused exactly when it isn't a single patch without holes, that the place named is at fault, and that no neighbor or contact is left out of a list. These are compared with a slow model.
- That `pack` succeeds when it should, and finds the right radii. They're compared with known packings, and with a plain version that adjusts one radius at a time.
- That angles are refused exactly when they're impossible, the errors that a failed attempt reports, subdivision, bounds and overlaps.
