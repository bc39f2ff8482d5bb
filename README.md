# circles
This Stet package makes circles touch in a pattern that you choose. Use it when you know which bubbles, beads or map symbols should touch, and need the sizes and places that make it possible.

You describe the pattern as triangles. Each corner stands for a circle, and two circles have to touch if their corners share an edge. The triangles have to form a single patch without holes. You also say how large the circles on the patch's boundary should be. The package works out the other radii, and returns every circle's center and radius.

## From triangles to circles on a page
Start in your project's folder, or in a new one whose package.stet has the line `stet 2`. Add the package with `stet add DIR local/circles`, where DIR is the folder that this README is in. Then save this program as main.stet, and run it with `stet run main.stet`.

```stet
import local/circles { Bounds, Pattern }

fn main() {
  // Corners are numbered from 0, and each triangle lists its own counterclockwise.
  // Here circle 0 has to touch eight others, and each of those has to touch the next.
  pattern = Pattern([[0, 1, 2], [0, 2, 3], [0, 3, 4], [0, 4, 5], [0, 5, 6], [0, 6, 7], [0, 7, 8]])

  // Each circle on the boundary starts with radius 1. It grows if its neighbors would otherwise
  // wrap more than 350 degrees around it, and further if that's needed to cure an overlap.
  boundary = circles.least_radii(pattern, 1.0, 350.0.to_radians())
  found = circles.pack_without_overlap(pattern, boundary)

  // This scales and moves the circles to fill an A4 page in millimeters, with a margin of 10.
  page = Bounds { min_x: 10.0, min_y: 10.0, max_x: 200.0, max_y: 287.0 }
  for corner, circle in found.packing.fit(page).packing.circles {
    (x, y, radius) = (circle.x.to_fixed(2), circle.y.to_fixed(2), circle.radius.to_fixed(2))
    Console.print("circle {corner} is at ({x}, {y}), with radius {radius}")
  }
}
```

It prints this.

```text
circle 0 is at (105.00, 148.50), with radius 42.41
circle 1 is at (173.71, 148.50), with radius 26.29
circle 2 is at (153.58, 197.08), with radius 26.29
circle 3 is at (105.00, 217.21), with radius 26.29
circle 4 is at (56.42, 197.08), with radius 26.29
circle 5 is at (36.29, 148.50), with radius 26.29
circle 6 is at (56.42, 99.92), with radius 26.29
circle 7 is at (105.00, 79.79), with radius 26.29
circle 8 is at (153.58, 99.92), with radius 26.29
```

Circle 0 has grown, since eight circles won't fit around one of their own size. If the package can't do what you ask, the call fails with a sentence that says where the trouble is.

For a picture, build the demo with `stet build demo/main.stet -o tmp/demo`, and run `tmp/demo > packing.svg`. It draws one pattern packed three ways, and a ragged coast before and after its overlaps are cured.

## What you can rely on
- **It's proved** that a pattern is accepted only if it's a single patch without holes, and that a refused one has the fault that's reported. It's also proved that every corner gets exactly one circle, and that the gaps which you're shown are those of your circles.
- **It's checked whenever you pack** that the circles which should touch do, that their neighbors are in order, and, if you asked for it, that no two overlap. Contacts and overlaps are judged within a tolerance, which is a millionth of the two radii added together unless you change it. It's proved that packing can't succeed without passing those checks, though the way that they measure angles and order is only tested.
- **It's only tested** that a packing is found when there is one, that circles grow no more than they have to, and that a fitted packing lies inside your page with its neighbors still in order. Some large or extreme patterns are beyond what floats can hold, and fail.

The rest of this page is the fine print. It ends with the [limits](#limits), and with [exactly what's proved](#whats-proved-checked-and-tested). NOTES.md has the smaller rules.

## The calls
| Call | What it does |
|-|-|
| `Pattern(triangles)` | It checks the triangles. The result has `corner_count`, `boundary`, `neighbors(corner)`, `is_inner(corner)` and `edges()`. |
| `equal_radii(pattern, radius)` | It makes a boundary that gives every corner `:radius(radius)`. |
| `least_radii(pattern, radius, limit)` | It makes a boundary that gives every corner `:at_least(radius, limit)`. |
| `pack(pattern, boundary)` | It returns a `Packing`, with `circles`, `contacts` and their gaps, `angle_errors` and the `rounds` that it took. Circles that aren't neighbors may overlap, if the boundary curls the patch onto itself. |
| `pack_without_overlap(pattern, boundary)` | It returns a `Separated`, with a `packing` in which no two circles overlap, and the `boundary` that was used. |
| `subdivide(pattern, boundary)` | It cuts each triangle into four, and returns a finer `pattern` and its `boundary`, which you can then pack. |
| `packing.fit(rectangle)` | It returns a `Fitted`, with a `packing` that's scaled and moved to fill the rectangle, and the `factor`. |
| `packing.worst_gap()`, `worst_angle_error()` | They return the largest errors. A gap is a share of the two circles' radii added together, and an angle error is in radians. |
| `packing.bounds()` | It returns the rectangle that holds the circles. Until you `fit` a packing, its smallest circle is at the origin. |
| `packing.find_overlap()` | It returns two circles that overlap, if any do. |

Both ways of packing take options as a third argument. For example, `Options { tolerance: 1e-9, max_rounds: 50 }` changes the defaults of 1e-6 and 500. A packing doesn't remember its tolerance, so if you chose your own, give it to `fit` and `find_overlap` too, as their last argument.

On one core, 100,000 circles in a grid take about half a second to pack, and a million take 5 to 8 seconds.

### Boundaries
A boundary is a Map that gives each corner on the pattern's boundary one of three conditions, and it may mix them.
- With `:radius(r)`, the circle has exactly that radius, which is called a plain radius.
- With `:angle(radians)`, the circle gets whatever radius makes that angle. If a boundary has only angles, its outline through the centers is 1 long.
- With `:at_least(r, limit)`, the circle keeps exactly the least radius r if its angle is then at or under the limit. Otherwise it grows until the angle is at the limit. You get the smallest radii that meet every condition. Rounding alone doesn't make a circle grow, so comparing its radius with r tells you whether it had to.

A radius has to be positive and finite. The angle at a boundary corner runs inside the patch, from its first neighbor past the others to its last. It has to be short of a full turn by more than a millionth of a radian, whatever the tolerance. If you give one that isn't, `pack` and `subdivide` refuse it as a `bad_angle`. If one comes out that wide, as equal radii on a ragged coast often make it, the result is `NotPacked` with the flaw `full_turn`.

A limit is in radians. It has to be over 0 and short of a full turn, like an angle, or it's refused as a `bad_limit`. But it may be wider than the corner's triangles could make.

### Packing without overlap
On a ragged coast, equal radii usually make circles overlap. Least radii let the circles in the bays grow instead.

`pack_without_overlap` tries your boundary first. If that isn't packed, or two circles overlap by more than the tolerance, it lowers every wider limit to 345 degrees, then to 330, and so on down to 180. It passes over a step that's impossible, and returns the first that works, which is 315 degrees in the example above. The options apply to each try. If every boundary corner may grow and no limit is under 180 degrees, there's always an answer, as far as floats and your rounds allow.

If no step works, it fails as `NotPacked` with the attempt from your own boundary, and with that attempt's flaw or else `overlap(first, second)`. If it tried lower limits, the failure's `lowest_try` has the lowest `step` that wasn't impossible, in radians, that try's own `flaw`, and its `size_ratio`, which is the largest radius over the smallest. The sentence gives the step in degrees and the flaw. If the ratio is over 10^10, it adds that the sizes may be too far apart for floats. More rounds are then unlikely to help, so simplify the map.

It can pack up to 13 times. A fan of 27,000 circles that needs 12 tries takes about 3 seconds, and one of 430,000 takes over a minute.

### Fitting
The packing is made as large as fits, counting whole circles, and its bounds are centered in the rectangle. It isn't turned, mirrored or stretched. The factor scales every radius, including those that you gave, and every distance between centers. The result is a packing like any other, with the same corner numbers, contacts and rounds, and the first stays as it was. Its gaps and angle errors are measured again, from its own circles. A packing holds each corner's neighbors and angle or limit for that, in `goals`.

You can fit a failed `attempt` too. A rectangle is bad unless its four numbers are finite, and its width and height are positive and finite.

Fitting adjusts no radii. A million circles take about 1.5 seconds, nearly all of it to check that rounding has kept the shape.

### Failures
- A `PatternError` reports a badly numbered corner, two triangles that clash on an edge, a pinch, a separate piece, a hole, a handle or a closed surface.
- A `BoundaryError` reports a condition that's missing, stray or out of range, or angles and limits that can't all be met.
- `NotPacked` means that the circles missed the tolerance, some circle's neighbors are out of order, or `pack_without_overlap` couldn't cure an overlap. It holds the `flaw`, the `attempt` with its errors, and the `lowest_try` if lower limits were tried.
- A `FitError` reports a `bad_rectangle`, a factor or circles that are `out_of_range` for a float, or a shape that rounding has `spoiled`.

## Limits
- **A page can't hold the tiniest circles.** Floats are coarser away from the origin. If two neighbors come out about 10^10 times smaller than their coordinates, as specks do, or any circles in a small rectangle that's very far away, `fit` fails as `spoiled(corner, attempt)`. Of 3,000 random ragged maps of 80 places with equal radii, 11 had such specks on a page of 190 by 277. If you only want to draw them, the `attempt` is the `Fitted` that you'd have got, with its true gaps.
- **A speck can miss a huge neighbor.** The tolerance is a share of the two radii added together. So at the default, a circle that's under a millionth of its neighbor's size can miss it by more than its own radius, and still count as touching. A tighter tolerance narrows that.
- **A boundary that mixes radii and angles can shrink each time that it's subdivided.** In a triangle with one radius and two angles of 1.4, a side goes from 1.205 to 0.296 in three steps. `fit` the result to the size that you need.
- **A very long, thin strip may be `NotPacked`.** Its two sides are laid out separately, and can drift apart by the square of its length. Some strips fail from about 100,000 circles long at the default tolerance, or 3,000 at 1e-9. If the radii are 100 times apart, some fail from about 15,000. Near those lengths, the corners' numbers can decide it. A looser tolerance accepts longer ones.
- **A strip with small circles inside fails at a much shorter length.** With every triangle cut into three, three times over, a strip of 5,000 packs and one of 10,000 doesn't.
- **A pattern that's beyond floats can take minutes to fail.** A capped tube of 36,001 corners takes about 18 seconds to fail in `pack`, and 3 to 4 minutes in `pack_without_overlap`.
- **The slightest growth can be lost in rounding.** A circle that needs to grow by a part in 10^9 does, unless rounding could move it as far. That takes a thin strip of over about 1,000 circles, or an angle under about 1e-5 radians. It then keeps its least radius.
- **Opening out a long, ragged coast can take more than floats have.** At 180 degrees, the largest circle can be far over 10^10 times the smallest. This is how often `pack_without_overlap` failed on random maps, with least radius 1, limit 350 degrees and the default options. Every failure said that the sizes may be too far apart for floats. None of 5,000 ragged maps of 80 places failed.

  | Places | Ragged, as in the demo | Very ragged |
  |-|-|-|
  | 1,000 | 7 of 200 | 26 of 100 |
  | 2,000 | 14 of 100 | 74 of 100 |
  | 5,000 | 90 of 100 | 50 of 50 |

  Each step in making a ragged map fills in a corner of the coast half of the time, and otherwise adds a place. For a very ragged one, that's 3 times in 10.

## What's proved, checked and tested
### Proved
These hold for every call that returns or fails.
- An accepted pattern keeps your triangles, and is a single patch without holes. Its corners are exactly those that the triangles name, no two triangles lie on the same side of an edge, and those at each corner form one fan. It's one piece, `boundary` is its only rim, and it meets Euler's formula, which rules out a handle.
- A refused pattern really has the fault that's reported, at the place that's named. Of two rims, the shorter is called the hole, even if you meant it as the outside. For a handle, it's proved that there is one, but the ring that's named is only tested.
- A corner's list has all of its neighbors, each once, in the order that you gave. `edges()` has each edge once.
- A packing from `pack` has exactly one circle for each corner, and one contact for each edge. The plain radii that you gave come back unchanged, and no circle is under its least radius. Each gap is that of the returned circles, and each angle error is the result of measuring them. `worst_gap` and `worst_angle_error` are the largest of those.
- All of that holds of a failed attempt too, and it really has the flaw that's reported. Only a boundary corner is blamed for a full turn, and only when every triangle has passed the test for being counterclockwise.
- `pack` and `subdivide` refuse a boundary with a condition that's missing, stray or out of range, and a corner that they blame for one is at fault. An angle or a limit that's within a millionth of a radian of a full turn, or over one, is out of range. `subdivide` refuses nothing else. Any other `BoundaryError` from `pack` is about angles or limits that you gave, so plain radii alone never get one, and a limit is never called too wide.
- `subdivide` cuts each triangle into four that run the same way, keeps your corners' numbers, and adds one corner for each edge. The finer boundary has a condition for exactly the corners on it, by the rule in NOTES.md.
- If `find_overlap` names two circles, they overlap by more than the tolerance. If it names none, no two finite circles do, but for rounding. The tolerance is a share of the two radii added together, so a speck can lie just inside a huge circle and not count.
- A packing from `pack_without_overlap` is exactly what `pack` makes of the boundary that comes with it, so all that's said here of a success holds of it. That boundary is yours, or yours with every wider limit lowered to one of the steps. A failure describes your own boundary, as one from `pack` does, and an `overlap` names two circles that really overlap in the attempt.
- `fit` fails as `bad_rectangle` exactly when the rectangle is bad. It only scales and moves the circles, but for rounding, and the positive factor that it reports is the one that it used. The corner numbers and contacts are the same, and each gap is that of the fitted circles. So is each angle error, which is measured against the angles and limits that you packed with, and by which circles had grown then. All of that holds of a spoiled attempt too.

### Checked on every call
The package measures its own answer, and fails if that falls short. It's proved that `pack` can't succeed unless all of these hold.
- Every circle has a finite center, and a finite radius that's large enough for floats to measure a gap by.
- The circles on each edge touch within the tolerance, as measured in floats from the centers and radii that you get.
- Each angle that you gave is met within the tolerance, as measured between the centers, and so is each inner corner's full turn, as measured from the radii.
- No angle is over its limit, and a circle has only grown if its angle is at its limit, both within the tolerance and as measured between the centers.
- Every triangle passes a test for being counterclockwise, and each inner circle's neighbors pass one for going around it once.
- The angle at every boundary corner, as measured between the centers, is short of a full turn by more than a millionth of a radian.

It's proved that `pack_without_overlap` also can't succeed if two circles overlap by more than the tolerance, as `find_overlap` measures it.

It's proved that `fit` can't succeed unless every circle has a finite center and a radius that floats can measure by, circles that touched still do, an angle error that was within the tolerance still is, neighbors that went less than once around a boundary circle still do, and a packing in which `find_overlap` found nothing still has no overlap. That's all by the tolerance that you give `fit`, which is 1e-6 if you give none, whatever you packed with.

`subdivide` also checks that what it made is a single patch, and would panic if it weren't.

### Only tested
- The proofs take the two ways of measuring an angle, and the two tests of order, as they are. Tests compare those with other formulas, and with exact arithmetic. On ragged coasts, they also compare the directions to each circle's neighbors, to see that passing the two tests puts the neighbors in order.
- `pack` succeeds when it should, and finds the right radii. They're compared with known packings, and with a plain version that adjusts one radius at a time.
- Renumbering the corners changes neither the outcome nor, but for rounding, the radii. That's tried on small patterns with every kind of boundary, and on strips of up to 20,000.
- Just the circles grow that have to, to the smallest radii, and none grows by rounding alone. That's compared with the plain version too.
- `pack_without_overlap` tries the steps from 345 to 180 degrees, and answers from the first that works. It refuses exactly what `pack` does, and has an answer when every circle may grow. All that a failure says of its `lowest_try` is only tested too.
- Angles and limits that are each in range are refused exactly when they're impossible together, and the group that's named is at fault.
- A fitted packing lies inside its rectangle, is centered there and reaches two opposite sides, all within 1e-14 of the rectangle's largest number.
- `fit` refuses to turn a triangle over, or to change any angle by a millionth of a radian, or by more than a tighter tolerance.
- `fit` only refuses a good rectangle where floats fall short.
- A call ends, and doesn't panic. Many indexes are only checked as they're used.
- Tests alone also cover the ring around a handle, where the boundary starts, how a packing is placed and scaled, the lengths that subdividing keeps, and bounds.
