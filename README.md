# circles
You know which bubbles, beads or map symbols should touch, and need sizes that make it possible. Give this Stet package a patch of triangles, whose corners stand for circles, and a radius, an angle or a least radius for each corner on its boundary. It adjusts the other radii until each circle's neighbors close around it, lays the circles out, and returns their centers, their radii and the errors that remain.

Add it to a project with `stet add DIR local/circles`, where DIR is this folder.

```stet
import local/circles { Condition, Pattern }
import math { pi }

fn main() {
  // Corners are numbered from 0, and each triangle lists its own counterclockwise.
  pattern = Pattern([[0, 1, 2], [0, 2, 3], [0, 3, 4], [0, 4, 1]])

  // Four beads of radius 10 leave room for one of 4.142.
  packing = circles.pack(pattern, circles.equal_radii(pattern, 10.0))
  for corner, circle in packing.circles {
    Console.print("{corner}: {circle.radius.to_fixed(3)} at {circle.x.to_fixed(3)}, {circle.y.to_fixed(3)}")
  }

  // Or ask for a square, and fill it with more circles.
  square = Map.of(pattern.boundary, corner => (corner, Condition.angle(pi / 2.0)))
  finer = circles.subdivide(pattern, square)
  fine = circles.pack(finer.pattern, finer.boundary)
  Console.print("{fine.circles.size} circles, with a worst gap of {fine.worst_gap()}")
}
```

demo/main.stet draws one pattern packed three ways, and a ragged coast before and after its overlaps are cured. Build it with `stet build demo/main.stet -o tmp/demo`, and run `tmp/demo > packing.svg`.

| Call | What it does |
|-|-|
| `Pattern(triangles)` | Checks the triangles. The result has `corner_count`, `boundary`, `neighbors(corner)`, `is_inner(corner)` and `edges()`. |
| `pack(pattern, boundary)` | Returns a `Packing`, with `circles`, `contacts` and their gaps, `angle_errors` and `rounds`. A third argument, as in `Options { tolerance: 1e-9, max_rounds: 50 }`, changes the defaults of 1e-6 and 500. |
| `pack_without_overlap(pattern, boundary)` | Returns a `Separated`, with a `packing` in which no two circles overlap, and the `boundary` that was used. It takes the same options, which apply to each try. |
| `equal_radii(pattern, radius)` | Makes the simplest boundary. In general, a boundary is a Map from each boundary corner to `:radius(r)`, `:angle(radians)` or `:at_least(r, limit)`. It may mix all three. A radius has to be positive and finite. |
| `least_radii(pattern, radius, limit)` | Gives every boundary corner `:at_least(radius, limit)`. |
| `subdivide(pattern, boundary)` | Cuts each triangle into four, and returns the finer pattern and its boundary. If that mixes radii and angles, the finer packing can be much smaller. |
| `packing.fit(rectangle)` | Returns a `Fitted`, with a `packing` that's scaled and moved to fill the rectangle, and the `factor`. If you packed with a tolerance of your own, give it as a second argument. |
| `packing.worst_gap()`, `worst_angle_error()` | The largest errors. A gap is a share of the two circles' radii added together, and an angle error is in radians. |
| `packing.bounds()` | The rectangle that holds the circles. The smallest circle is at the origin, and angles alone give an outline that's 1 long, until you `fit` the packing. |
| `packing.find_overlap()` | Two circles that overlap, if any do. Those that aren't neighbors can, when the boundary curls the patch onto itself. |

Each failure prints as a sentence, and says where the trouble is.
- `PatternError`: a badly numbered corner, two triangles that clash on an edge, a pinch, a separate piece, a hole, a handle or a closed surface.
- `BoundaryError`: a condition that's missing, stray or out of range, or angles and limits that can't all be met.
- `NotPacked`: the circles missed the tolerance, some circle's neighbors are out of order, or `pack_without_overlap` couldn't cure an overlap. It holds the `flaw`, the `attempt` with its errors, and the `lowest_try` if lower limits were tried.
- `FitError`: a `bad_rectangle`, a factor or circles that are `out_of_range` for a float, or a shape that rounding has `spoiled`.

The angle at a boundary corner runs inside the patch, from its first neighbor past the others to its last. It has to be short of a full turn by more than a millionth of a radian, whatever the tolerance. If you give one that isn't, `pack` and `subdivide` refuse it as a `bad_angle`. If one comes out that wide, as equal radii on a ragged coast often make it, the result is `NotPacked` with the flaw `full_turn`.

On one core, 100,000 circles in a grid take about half a second to pack, and a million take 5 to 8 seconds.

## Packing without overlap
On a ragged coast, equal radii usually make circles overlap. Let the circles in the bays grow instead.

```stet
import local/circles { Pattern }

fn main() {
  // Seven triangles around corner 0 would wind past a full turn if every radius were 1.
  pattern = Pattern(List.filled_by(7, i => [0, i + 1, i + 2]))
  boundary = circles.least_radii(pattern, 1.0, 350.0.to_radians())
  found = circles.pack_without_overlap(pattern, boundary)

  // Circle 0 has grown to 1.613, with its limit lowered to 315 degrees. The others are still 1.
  Console.print("{found.packing.circles[0].radius.to_fixed(3)}, by {found.boundary[0]}")
}
```

A corner with `:at_least(r, limit)` keeps exactly the radius r if its angle is then at or under the limit, and otherwise its circle grows until the angle is at the limit. You get the smallest radii that meet every condition, from `pack` too. Rounding alone doesn't make a circle grow, so comparing its radius with r tells you whether it had to. A limit is in radians. It has to be over 0 and short of a full turn, like an angle, or it's refused as a `bad_limit`. But it may be wider than the corner's triangles could make.

`pack_without_overlap` tries your boundary first. If that isn't packed, or two circles overlap by more than the tolerance, it lowers every wider limit to 345 degrees, then to 330, and so on down to 180, passing over a step that's impossible, and returns the first that works. If none does, it fails as `NotPacked` with the attempt from your own boundary, and with that attempt's flaw or else `overlap(first, second)`. If every boundary corner may grow and no limit is under 180 degrees, there's always an answer, as far as floats and your rounds allow.

If it tried lower limits, the failure's `lowest_try` has the lowest `step` that wasn't impossible, in radians, that try's own `flaw`, and its `size_ratio`, which is the largest radius over the smallest. The sentence gives the step in degrees and the flaw. If the ratio is over 10^10, it adds that the sizes may be too far apart for floats. More rounds are then unlikely to help, so simplify the map.

It can pack up to 13 times. A fan of 27,000 circles that needs 12 tries takes about 3 seconds, and one of 430,000 takes over a minute.

## Fitting a packing to a page
```stet
import local/circles { Bounds, Fitted, Pattern }

fn main() {
  pattern = Pattern([[0, 1, 2], [0, 2, 3], [0, 3, 4], [0, 4, 1]])
  beads = circles.pack(pattern, circles.equal_radii(pattern, 10.0))
  page = Bounds { min_x: 0.0, min_y: 0.0, max_x: 200.0, max_y: 100.0 }
  Fitted { packing, factor } = beads.fit(page)

  // The factor is 2.5, so circle 1 now has a radius of 25. It's at 75, 25.
  Console.print("{factor.to_fixed(1)} times as large, with {packing.circles[1]}")
}
```

The packing is made as large as fits, counting whole circles, and its bounds are centered in the rectangle. It isn't turned, mirrored or stretched. The factor scales every radius, including those that you gave, and every distance between centers. The result is a packing like any other, with the same corner numbers, contacts and rounds, and the first stays as it was. Its gaps and angle errors are measured again, from its own circles. A packing holds each corner's neighbors and angle or limit for that, in `goals`.

After `pack_without_overlap`, write `found.packing.fit(page)`. You can fit a failed `attempt` too. A rectangle is bad unless its four numbers are finite, and its width and height are positive and finite.

Fitting adjusts no radii. A million circles take about 1.5 seconds, nearly all of it to check that rounding has kept the shape.

## Limits
- **A page can't hold the tiniest circles.** Floats are coarser away from the origin. If two neighbors come out about 10^10 times smaller than their coordinates, as specks do, or any circles in a small rectangle that's very far away, `fit` fails as `spoiled(corner, attempt)`. Of 3,000 random ragged maps of 80 places with equal radii, 11 had such specks on a page of 190 by 277. If you only want to draw them, the `attempt` is the `Fitted` that you'd have got, with its true gaps.
- **A speck can miss a huge neighbor.** The tolerance is a share of the two radii added together. So at the default, a circle that's under a millionth of its neighbor's size can miss it by more than its own radius, and still count as touching. A tighter tolerance narrows that.
- **A boundary that mixes radii and angles can shrink each time that it's subdivided.** In a triangle with one radius and two angles of 1.4, a side goes from 1.205 to 0.296 in three steps. `fit` the result to the size that you need.
- **A very long, thin strip may be `NotPacked`.** Its two sides are laid out separately, and can drift apart by the square of its length. Some strips fail from about 100,000 circles long at the default tolerance, or 3,000 at 1e-9. If the radii are 100 times apart, some fail from about 15,000. Near those lengths, the corners' numbers can decide it. A looser tolerance accepts longer ones.
- **A strip with small circles inside fails at a much shorter length.** With every triangle cut into three, three times over, a strip of 5,000 packs and one of 10,000 doesn't.
- **A pattern that's beyond floats can take minutes to fail.** A capped tube of 36,001 corners takes about 18 seconds to fail in `pack`, and 3 to 4 minutes in `pack_without_overlap`.
- **The slightest growth can be lost in rounding.** A circle that needs to grow by a part in 10^9 does, unless rounding could move it as far. That takes a thin strip of over about 1,000 circles, or an angle under about 1e-5 radians. It then keeps its least radius.
- **Opening out a long, ragged coast can take more than floats have.** At 180 degrees, the largest circle can be far over 10^10 times the smallest. This is how often `pack_without_overlap` failed on random maps, with least radius 1, limit 350 degrees and the default options. Every failure said that the sizes may be too far apart for floats. None of 5,000 ragged maps of 80 places failed.

  | Places | Ragged, as in the demo | Very ragged |
  |-|-|-|
  | 1,000 | 7 of 200 | 26 of 100 |
  | 2,000 | 14 of 100 | 74 of 100 |
  | 5,000 | 90 of 100 | 50 of 50 |

  Each step in making a ragged map fills in a corner of the coast half of the time, and otherwise adds a place. For a very ragged one, that's 3 times in 10.

## What's proved, checked and tested
**Proved,** for every call that returns or fails:
- An accepted pattern keeps your triangles, and is a single patch without holes. Its corners are exactly those that the triangles name, no two triangles lie on the same side of an edge, and those at each corner form one fan. It's one piece, `boundary` is its only rim, and it meets Euler's formula, which rules out a handle.
- A refused pattern really has the fault that's reported, at the place that's named. Of two rims, the shorter is called the hole, even if you meant it as the outside. For a handle, it's proved that there is one, but the ring that's named is only tested.
- A corner's list has all of its neighbors, each once, in the order that you gave. `edges()` has each edge once.
- A packing from `pack` has exactly one circle for each corner, and one contact for each edge. The plain radii that you gave come back unchanged, and no circle is under its least radius. Each gap is that of the returned circles, and each angle error is the result of measuring them. `worst_gap` and `worst_angle_error` are the largest of those.
- All of that holds of a failed attempt too, and it really has the flaw that's reported. Only a boundary corner is blamed for a full turn, and only when every triangle has passed the test for being counterclockwise.
- `pack` and `subdivide` refuse a boundary with a condition that's missing, stray or out of range, and a corner that they blame for one is at fault. An angle or a limit that's within a millionth of a radian of a full turn, or over one, is out of range. `subdivide` refuses nothing else. Any other `BoundaryError` from `pack` is about angles or limits that you gave, so plain radii alone never get one, and a limit is never called too wide.
- `subdivide` cuts each triangle into four that run the same way, keeps your corners' numbers, and adds one corner for each edge. The finer boundary has a condition for exactly the corners on it, by the rule in NOTES.md.
- If `find_overlap` names two circles, they overlap by more than the tolerance. If it names none, no two finite circles do, but for rounding. The tolerance is a share of the two radii added together, so a speck can lie just inside a huge circle and not count.
- A packing from `pack_without_overlap` is exactly what `pack` makes of the boundary that comes with it, so all that's said here of a success holds of it. That boundary is yours, or yours with every wider limit lowered to one of the steps. A failure describes your own boundary, as one from `pack` does, and an `overlap` names two circles that really overlap in the attempt.
- `fit` fails as `bad_rectangle` exactly when the rectangle is bad. It only scales and moves the circles, but for rounding, and the positive factor that it reports is the one that it used. The corner numbers and contacts are the same, and each gap is that of the fitted circles. So is each angle error, which is measured against the angles and limits that you packed with, and by which circles had grown then. All of that holds of a spoiled attempt too.

**Checked on every call.** It's proved that `pack` can't succeed unless:
- Every circle has a finite center, and a finite radius that's large enough for floats to measure a gap by.
- The circles on each edge touch within the tolerance, as measured in floats from the centers and radii that you get.
- Each angle that you gave is met within the tolerance, as measured between the centers, and so is each inner corner's full turn, as measured from the radii.
- No angle is over its limit, and a circle has only grown if its angle is at its limit, both within the tolerance and as measured between the centers.
- Every triangle passes a test for being counterclockwise, and each inner circle's neighbors pass one for going around it once.
- The angle at every boundary corner, as measured between the centers, is short of a full turn by more than a millionth of a radian.

It's proved that `pack_without_overlap` also can't succeed if two circles overlap by more than the tolerance, as `find_overlap` measures it.

It's proved that `fit` can't succeed unless every circle has a finite center and a radius that floats can measure by, circles that touched still do, an angle error that was within the tolerance still is, neighbors that went less than once around a boundary circle still do, and a packing in which `find_overlap` found nothing still has no overlap. That's all by the tolerance that you give `fit`, which is 1e-6 if you give none, whatever you packed with.

`subdivide` also checks that what it made is a single patch, and would panic if it weren't.

**Only tested:**
- The two ways of measuring an angle, and the two tests of order, which the proofs take as they are. They're compared with other formulas, and with exact arithmetic. That passing them puts the neighbors in order is tested on ragged coasts, by comparing the directions to each circle's neighbors.
- That `pack` succeeds when it should, and finds the right radii. They're compared with known packings, and with a plain version that adjusts one radius at a time.
- That renumbering the corners changes neither the outcome nor, but for rounding, the radii. That's tried on small patterns with every kind of boundary, and on strips of up to 20,000.
- That just the circles grow that have to, to the smallest radii, and none by rounding alone. That's compared with the plain version too.
- That `pack_without_overlap` tries the steps from 345 to 180 degrees and answers from the first that works, that it refuses exactly what `pack` does, and that it has an answer when every circle may grow. So is all that a failure says of its `lowest_try`.
- That angles and limits which are each in range are refused exactly when they're impossible together, and that the group which is named is at fault.
- That a fitted packing lies inside its rectangle, is centered there and reaches two opposite sides, all within 1e-14 of the rectangle's largest number.
- That `fit` refuses to turn a triangle over, or to change any angle by a millionth of a radian, or by more than a tighter tolerance.
- That `fit` only refuses a good rectangle where floats fall short.
- That a call ends, and doesn't panic. Many indexes are only checked as they're used.
- The ring around a handle, where the boundary starts, how a packing is placed and scaled, the lengths that subdividing keeps, and bounds.
