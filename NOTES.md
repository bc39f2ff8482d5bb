# Notes

## Open questions about the spec
None.

## Rules that must always hold
1. Every corner gets exactly one circle, of a real, positive size.
2. If I'm told that it worked, every circle's neighbors are in the order that I gave: exactly once around an inner circle, and less than once around a boundary circle.
3. If I'm told that it worked, every two circles that should touch do, within my tolerance.
4. The radii that I gave come back unchanged, and the angles that I gave are met within my tolerance.
5. A pattern is refused exactly when it isn't a single patch without holes, and I'm shown a place that's really at fault.
6. The errors that I'm shown are those of the circles that I got.
7. Subdividing gives a finer copy of the same patch, in which my corners keep their numbers.
8. A corner that's blamed for its neighbors or its angle really has that fault.

## Other rules
- Circles that aren't neighbors may overlap in a success, so long as every circle's neighbors are in order. `find_overlap` reports it.
- The tolerance on a gap is a share of the two radii added together, though a speck can then miss a huge neighbor by more than its own radius. An angle's error is in radians.
- Each boundary corner takes a radius or an angle, and a boundary may mix them.
- A mixed boundary may shrink each time that it's subdivided.
- A very long, thin strip may be `NotPacked`, since its two sides are laid out separately and can drift apart. The owner doesn't want a new way of laying out for it.
- A triangle that runs the other way from its neighbor is refused, and not turned over. If all of them are listed clockwise, the packing is the mirror image.
- Corner numbers can't skip any, since a corner in no triangle isn't part of the patch.
- Triangles alone don't say which rim is the outside, so the longest is taken to be, and the next longest is reported as the hole.
- A pattern or a boundary with several faults is refused for one of them.
- An angle written as `2 pi - 1e-6` counts as being at the limit, and is refused.
- A given angle that's in range still fails as a full turn if the centers put it at the limit or over, even within the tolerance.
- A full turn is only reported if the attempt has no other flaw. It names the first such corner along the boundary.
- Angles alone have to close the outline within the tolerance. The boundary's first corner takes up the difference.
- Angles that are impossible together are found as the radii are adjusted, so with too low a `max_rounds` they give `NotPacked` instead.
- A group of angles that's within one part in 10^12 of being impossible is refused as impossible.
- The error in an angle that I gave is measured between the returned centers. An inner corner's is measured from the returned radii, as how far its neighbors are from closing, since centers always make whole turns.
- The radii are adjusted until they stop improving, whatever the tolerance, which only decides whether the result is accepted.
- Floats limit what can succeed. At the default tolerance, expect `NotPacked` if circles about 10^10 times smaller than the patch lie in two separate places. A looser tolerance accepts more.
- A radius under 2.2e-308, whether given or found, has too few digits to check, so the result is `NotPacked`.
- A tolerance that isn't positive and finite, or asking a pattern about a corner that it doesn't have, is the caller's bug, and panics.
- The boundary's first edge points along the x axis, and y points up.
- Subdividing halves each given radius and keeps each angle. A new boundary corner gets the mean of its neighbors' halved radii if both have one, and otherwise a straight angle. So the outline keeps its length if it has only radii or only angles. It doesn't check that the angles are possible together, which `pack` does.
