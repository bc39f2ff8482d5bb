# Notes

## Rules that must always hold
1. Every corner gets exactly one circle, of a real, positive size.
2. If I'm told that it worked, every circle's neighbors are in the order that I gave: exactly once around an inner circle, and less than once around a boundary circle.
3. If I'm told that it worked, every two circles that should touch do, within my tolerance.
4. The radii that I gave come back unchanged, until fitting scales them with the rest, and the angles that I gave are met within my tolerance.
5. A pattern is refused exactly when it isn't a single patch without holes, and I'm shown a place that's really at fault.
6. The errors that I'm shown are those of the circles that I got, fitted or not.
7. Subdividing gives a finer copy of the same patch, in which my corners keep their numbers.
8. A corner that's blamed for its neighbors or its angle really has that fault.
9. If I'm told that packing without overlap worked, no two circles overlap, and all that holds of any other success holds too.
10. No circle is ever under its least radius, even in a failed attempt, though fitting scales that radius too. In a success, each angle keeps its limit, and a circle has grown only if its angle is at the limit that was used, both within my tolerance.
11. Every fitted circle lies inside my rectangle, and the packing reaches two opposite sides of it, both but for rounding.
12. Fitting changes the size and the place of the picture, and never its shape.
13. Wherever floats have room, how I number the corners changes neither whether they pack in the default rounds nor, but for rounding, their radii.
14. Rounding alone never makes a circle grow. Where it could move a radius by more than the circle needs to grow, the circle keeps its least radius.

## Other rules
These are the ones that neither SPEC.md nor README.md gives.

### Patterns and boundaries
- A triangle that runs the other way from its neighbor is refused, and not turned over. If all of them are listed clockwise, the packing is the mirror image.
- Corner numbers can't skip any, since a corner in no triangle isn't part of the patch.
- Of several rims, the longest is taken to be the outside, and the next longest is reported as the hole.
- A pattern or a boundary with several faults is refused for one of them.
- An angle written as `2 pi - 1e-6` counts as a full turn, and is refused. A bad limit's sentence gives only the rules for a limit.
- With no plain radius, the angles and limits have to close the outline within the tolerance. Angles alone share the difference equally, and are refused as an open outline if it's larger. If there are limits, only a shortfall counts. The corners with limits share it equally, and if it's larger, the whole boundary is refused as too narrow.
- Limits that no radii can meet, alone or with my angles, are refused as too narrow. A group of angles or limits counts as impossible if it's within one part in 10^12 of that. Such a group is found as the radii are adjusted, so too low a `max_rounds` gives `NotPacked` instead.

### Packing
- The radii are adjusted until they stop improving, whatever the tolerance. Apart from what counts as rounding at a limit, it only decides whether the result is accepted.
- What counts as rounding in rule 14 is an angle that's over its limit by no more than about 1e-12 radians, or a little more in a large pattern. A tighter tolerance lowers that to half of itself, and a thin angle to what growth by a part in 10^11 would cure, both down to 1e-14. Growth is undone as rounding if it's under about a part in 10^12, or under what rounding could cause in that pattern, which is about 10^-15 times the square of a thin strip's length, and never over a millionth. Growth that's needed to meet the tolerance is kept.
- Along a thin strip with least radii, the numbering can change how many rounds it takes. If circles are still starting to grow after about 40, one round works out the rest, and takes about as long as those did.
- The boundary's first edge points along the x axis, and y points up.
- An angle error is the angle between the returned centers, less the angle or the limit that was used. It's 0 for a circle that hasn't grown and is under its limit. An inner corner's is measured from the returned radii, as how far its neighbors are from closing, since centers always make whole turns.
- A full turn is only reported if the attempt has no other flaw, and names the first such corner along the boundary. A given angle that's in range still fails so if the centers put it at a full turn, even within the tolerance.
- Floats limit what can succeed. At the default tolerance, expect `NotPacked` if circles about 10^10 times smaller than the patch lie in two separate places, though a looser tolerance accepts more. A radius under 2.2e-308, whether given or found, has too few digits to check, and is `NotPacked` too.

### Subdividing
- Subdividing halves each plain or least radius, and keeps each angle and limit. A new boundary corner beside an angle is straight. Any other gets the mean of its neighbors' halved radii, which is plain if both are. If not, it's a least radius, whose limit is the widest of their limits and 180 degrees. So the outline keeps its length if it has only plain radii or only angles.

### Fitting
- A bad rectangle is reported before anything else. Fitting is out of range if the factor would be infinite or under 2.2e-308, or if a failed attempt has a circle that isn't finite, or no radius of 2.2e-308 or more.
- A fit is spoiled if rounding loses something that the packing had, so a failed attempt keeps its faults and isn't refused for them. However many fits came before, that's when a circle goes out of range, two that touched no longer do, a packing with no overlap gets one, three circles that touch no longer run the same way around, an angle between a circle's neighbors changes by a millionth of a radian or by more than a tighter tolerance, an angle's error goes over the tolerance, or a boundary circle's neighbors reach a full turn.
- A packing that I built without `goals` has no angle errors once it's fitted.

### A caller's bugs
- It panics if I give a tolerance that isn't positive and finite, ask a pattern about a corner that it doesn't have, or fit a packing that I've edited so that it names a circle that it doesn't have.
