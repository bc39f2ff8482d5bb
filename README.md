# circles
You know which bubbles, beads or map symbols should touch, and need sizes that make it possible. Give this Stet package a patch of triangles, whose corners stand for circles, and a radius or an angle for each corner on its boundary. It adjusts the other radii until each circle's neighbors close around it, lays the circles out, and returns their centers, their radii and the errors that remain.

Add it to a project with `stet add DIR local/circles`, where DIR is this folder.

```stet
import local/circles { Condition, Pattern }
import math { pi }

fn main() {
  // Corners are numbered from 0, and each triangle lists its own counterclockwise.
  pattern = Pattern([[0, 1, 2], [0, 2, 3], [0, 3, 4], [0, 4, 1]])

  // Four beads of radius 10 leave room for one of 4.142.
  packing = circles.pack(pattern, circles.equal_radii(pattern, 10.0))
  for corner, circle in packing.circles {
    Console.print("{corner}: {circle.radius.to_fixed(3)} at {circle.x.to_fixed(3)}, {circle.y.to_fixed(3)}")
  }

  // Or ask for a square, and fill it with more circles.
  square = Map.of(pattern.boundary, corner => (corner, Condition.angle(pi / 2.0)))
  finer = circles.subdivide(pattern, square)
  fine = circles.pack(finer.pattern, finer.boundary)
  Console.print("{fine.circles.size} circles, with a worst gap of {fine.worst_gap()}")
}
```

demo/main.stet draws one pattern packed three ways. Build it with `stet build demo/main.stet -o tmp/demo`, and run `tmp/demo > packing.svg`.

| Call | What it does |
|-|-|
| `Pattern(triangles)` | Checks the triangles. The result has `corner_count`, `boundary`, `neighbors(corner)`, `is_inner(corner)` and `edges()`. |
| `pack(pattern, boundary)` | Returns a `Packing`, with `circles`, `contacts` and their gaps, `angle_errors` and `rounds`. A third argument, as in `Options { tolerance: 1e-9, max_rounds: 50 }`, changes the defaults of 1e-6 and 500. |
| `equal_radii(pattern, radius)` | Makes the simplest boundary. In general, a boundary is a Map from each boundary corner to `:radius(r)` or `:angle(radians)`. |
| `subdivide(pattern, boundary)` | Cuts each triangle into four, and returns the finer pattern and its boundary. If that mixes radii and angles, the finer packing can be much smaller. |
| `packing.worst_gap()`, `worst_angle_error()` | The largest errors. A gap is a share of the two circles' radii added together. |
| `packing.bounds()` | The rectangle that holds the circles. The smallest circle is at the origin, and angles alone give an outline that's 1 long, so move and scale the result to suit. |
| `packing.find_overlap()` | Two circles that overlap, if any do. Those that aren't neighbors can, when the boundary curls the patch onto itself. |

Each failure prints as a sentence, and says where the trouble is.
- `PatternError`: a badly numbered corner, two triangles that clash on an edge, a pinch, a separate piece, a hole, a handle or a closed surface.
- `BoundaryError`: a condition that's missing, stray or out of range, or angles that can't all be met.
- `NotPacked`: the circles missed the tolerance, or some circle's neighbors are out of order. It holds the `flaw`, and the `attempt` with its errors.

The angle at a boundary corner runs inside the patch, from its first neighbor past the others to its last. It has to be short of a full turn by more than a millionth of a radian, whatever the tolerance. If you give one that isn't, `pack` and `subdivide` refuse it as a `bad_angle`. If one comes out that wide, as equal radii on a ragged coast often make it, the result is `NotPacked` with the flaw `full_turn`.

On one core, 100,000 circles in a grid take about half a second to pack, and a million take 5 to 8 seconds.

## Limits
- **A speck can miss a huge neighbor.** The tolerance is a share of the two radii added together. So at the default, a circle that's under a millionth of its neighbor's size can miss it by more than its own radius, and still count as touching. A tighter tolerance narrows that.
- **A boundary that mixes radii and angles can shrink each time that it's subdivided.** In a triangle with one radius and two angles of 1.4, a side goes from 1.205 to 0.296 in three steps. Scale the result by its `bounds()`.
- **A very long, thin strip may be `NotPacked`.** Its two sides are laid out separately, and can drift apart by the square of its length. Some strips fail from about 100,000 circles long at the default tolerance, or 3,000 at 1e-9. A looser tolerance accepts longer ones.

## What's proved, checked and tested
**Proved,** for every call that returns or fails:
- An accepted pattern keeps your triangles, and is a single patch without holes. Its corners are exactly those that the triangles name, no two triangles lie on the same side of an edge, and those at each corner form one fan. It's one piece, `boundary` is its only rim, and it meets Euler's formula, which rules out a handle.
- A refused pattern really has the fault that's reported, at the place that's named. For a handle, the proof stops at Euler's formula, and the ring is only tested.
- A corner's list has all of its neighbors, each once, in the order that you gave. `edges()` has each edge once.
- A packing has exactly one circle for each corner, and one contact for each edge. The radii that you gave come back unchanged. Each gap is that of the returned circles, and each angle error is the result of measuring them. `worst_gap` and `worst_angle_error` are the largest of those. All of this holds of a failed attempt too, and its flaw is a check that it really fails. Only a boundary corner is blamed for a full turn, and only when every triangle has passed the test for being counterclockwise.
- `pack` and `subdivide` refuse a boundary with a condition that's missing, stray or out of range, and a corner that they blame for one is at fault. An angle that's within a millionth of a radian of a full turn, or over one, is out of range. `subdivide` refuses nothing else. Any other `BoundaryError` from `pack` is about angles that you gave, so radii alone never get one.
- `subdivide` cuts each triangle into four that run the same way, keeps your corners' numbers, and adds one corner for each edge. The finer boundary has a condition for exactly the corners on it, by the rule in NOTES.md.

**Checked on every call.** It's proved that `pack` can't succeed unless:
- Every circle has a finite center, and a finite radius that's large enough for floats to measure a gap by.
- The circles on each edge touch within the tolerance, as measured in floats from the centers and radii that you get.
- Each angle that you gave is met within the tolerance, as measured between the centers, and so is each inner corner's full turn, as measured from the radii.
- Every triangle passes a test for being counterclockwise, and each inner circle's neighbors pass one for going around it once.
- The angle at every boundary corner, as measured between the centers, is short of a full turn by more than a millionth of a radian.

`subdivide` also checks that what it made is a single patch, and would panic if it weren't.

**Only tested:**
- The two ways of measuring an angle, and the two tests of order, which the proofs take as they are. They're compared with other formulas, and with exact arithmetic. That passing them puts the neighbors in order is tested on ragged coasts, by comparing the directions to each circle's neighbors.
- That `pack` succeeds when it should, and finds the right radii. They're compared with known packings, and with a plain version that adjusts one radius at a time.
- That angles which are each in range are refused exactly when they're impossible together.
- That a call ends, and doesn't panic. Many indexes are only checked as they're used.
- The ring around a handle, where the boundary starts, how a packing is placed and scaled, the lengths that subdividing keeps, bounds and overlaps.
