# Notes

## Open questions about the spec
- Should angles that nearly close the outline share the difference? The boundary's first corner used to take it all, which made the radii depend on the numbering. The ticket rules that out (rule 13), though it also says that other answers stay. For now they share it, which slightly changes their radii and errors.
- Should a circle grow by a part in 10^9 where rounding could move it by more? The ticket says that it does, but also that rounding alone never makes one grow (rule 14). Along a strip of over about 1,000 circles, or at an angle under about 1e-5 radians, floats can't tell the two apart. For now such a circle keeps its least radius.

## Rules that must always hold
1. Every corner gets exactly one circle, of a real, positive size.
2. If I'm told that it worked, every circle's neighbors are in the order that I gave: exactly once around an inner circle, and less than once around a boundary circle.
3. If I'm told that it worked, every two circles that should touch do, within my tolerance.
4. The radii that I gave come back unchanged, until fitting scales them with the rest, and the angles that I gave are met within my tolerance.
5. A pattern is refused exactly when it isn't a single patch without holes, and I'm shown a place that's really at fault.
6. The errors that I'm shown are those of the circles that I got, fitted or not.
7. Subdividing gives a finer copy of the same patch, in which my corners keep their numbers.
8. A corner that's blamed for its neighbors or its angle really has that fault.
9. If I'm told that packing without overlap worked, no two circles overlap, and all that holds of any other success holds too.
10. No circle is ever under its least radius, even in a failed attempt, though fitting scales that radius too. In a success, each angle keeps its limit, and a circle has grown only if its angle is at the limit that was used, both within my tolerance.
11. Every fitted circle lies inside my rectangle, and the packing reaches two opposite sides of it, both but for rounding.
12. Fitting changes the size and the place of the picture, and never its shape.
13. Wherever floats have room, how I number the corners changes neither whether they pack in the default rounds nor, but for rounding, their radii.
14. Rounding alone never makes a circle grow.

## Other rules
- Circles that aren't neighbors may overlap in a success of ordinary packing, so long as every circle's neighbors are in order. `find_overlap` reports it.
- The tolerance on a gap is a share of the two radii added together, though a speck can then miss a huge neighbor by more than its own radius. An angle's error is in radians.
- Each boundary corner takes a plain radius, an angle, or a least radius with a limit on its angle. A boundary may mix all three.
- A circle keeps exactly its least radius if its angle is then at or under its limit, and otherwise grows until it's at the limit. I get the smallest radii that meet every condition at once. One that ends right at its limit keeps exactly its least radius, and one that needs to grow by a part in 10^9 does.
- An angle counts as over its limit by rounding alone if it's over by no more than about 1e-12 radians, or a little more in a large pattern. A tighter tolerance lowers that to half of itself, and a thin angle to what growth by a part in 10^11 would cure, both down to 1e-14.
- Growth counts as rounding, and is undone, if it's under about a part in 10^12, or under what rounding could cause in that pattern. That's about 10^-15 times the square of a thin strip's length, and never over a millionth. Growth that's needed to meet the tolerance is kept.
- The angle error of a circle that may grow is its angle between the centers, less its limit. It's 0 if the circle hasn't grown and is under its limit.
- A least radius has to be positive and finite, or it's a bad radius. A limit has to be over 0 and short of a full turn by more than a millionth of a radian, or it's a bad limit, whose sentence gives just those rules. It may be wider than the corner's triangles could ever make.
- Limits that no radii can meet, alone or with my angles, are refused as too narrow. If no corner has a plain radius, limits and angles that close the outline within the tolerance aren't refused for their sum. If they fall a little short, the corners with limits share the difference equally. If they fall short by more, the group that's named is the whole boundary.
- Packing without overlap refuses what ordinary packing does. It tries my own boundary, and then lowers every wider limit to 345 degrees, 330 and so on down to 180, passing over a step that's impossible. The answer is the first success in which no gap is below zero by more than the tolerance, with the boundary that was used. The options apply to each try.
- If no step succeeds, I get the attempt from my own boundary. Its flaw is its own, or else names two circles that overlap. If a lower limit was tried, I also get the lowest step that wasn't impossible, with that try's own flaw. The step is in radians, and in degrees in the sentence. If that try's largest circle is over 10^10 times its smallest, the sentence says that the sizes may be too far apart for floats. If every boundary corner may grow and no limit is under 180 degrees, there's always an answer, as far as floats and my rounds allow.
- A mixed boundary may shrink each time that it's subdivided.
- A very long, thin strip may be `NotPacked`, since its two sides are laid out separately and can drift apart. Where that drift is near the tolerance, floats have no room, and the numbering can decide it. The owner doesn't want a new way of laying out for it.
- A triangle that runs the other way from its neighbor is refused, and not turned over. If all of them are listed clockwise, the packing is the mirror image.
- Corner numbers can't skip any, since a corner in no triangle isn't part of the patch.
- Triangles alone don't say which rim is the outside, so the longest is taken to be, and the next longest is reported as the hole.
- A pattern or a boundary with several faults is refused for one of them.
- An angle written as `2 pi - 1e-6` counts as being at the limit, and is refused.
- A given angle that's in range still fails as a full turn if the centers put it at the limit or over, even within the tolerance.
- A full turn is only reported if the attempt has no other flaw. It names the first such corner along the boundary.
- Angles alone have to close the outline within the tolerance. They share the difference equally.
- Angles or limits that are impossible together are found as the radii are adjusted, so with too low a `max_rounds` they give `NotPacked` instead.
- A group of angles or limits that's within one part in 10^12 of being impossible is refused as impossible.
- The error in an angle that I gave is measured between the returned centers. An inner corner's is measured from the returned radii, as how far its neighbors are from closing, since centers always make whole turns.
- Along a thin strip with least radii, the numbering can change how many rounds it takes. If circles are still starting to grow after about 40, one round works out the rest, and takes about as long as those did.
- The radii are adjusted until they stop improving, whatever the tolerance. Apart from what counts as rounding at a limit, it only decides whether the result is accepted.
- Floats limit what can succeed. At the default tolerance, expect `NotPacked` if circles about 10^10 times smaller than the patch lie in two separate places. A looser tolerance accepts more.
- A radius under 2.2e-308, whether given or found, has too few digits to check, so the result is `NotPacked`.
- A tolerance that isn't positive and finite, asking a pattern about a corner that it doesn't have, or fitting a packing that I've edited so that it names a circle that it doesn't have, is the caller's bug, and panics.
- The boundary's first edge points along the x axis, and y points up.
- Subdividing halves each plain or least radius, and keeps each angle and limit. A new boundary corner beside an angle is straight. Any other gets the mean of its neighbors' halved radii, which is plain if both are. If not, it's a least radius, whose limit is the widest of their limits and 180 degrees. So the outline keeps its length if it has only plain radii or only angles. It doesn't check that the angles and limits are possible together, which `pack` does.
- Fitting makes a packing as large as fits in an upright rectangle, and centers its bounds there. One factor scales every radius and distance, and I'm told it. The corner numbers, contacts and rounds stay, and the gaps and angle errors are measured again.
- A rectangle is bad unless its four numbers are finite, and its width and height are positive and finite. That's checked first.
- Fitting is refused as out of range if the factor would be infinite or under 2.2e-308. So is a failed attempt with a circle that isn't finite, or with no radius of 2.2e-308 or more.
- Fitting is refused as spoiled if a fitted circle is out of range, two circles that touched no longer do, or a packing with no overlap gets one. A packing doesn't hold its tolerance, so I give mine again, as I do to `find_overlap`.
- It's also spoiled if three circles that touch no longer run the same way around, or an angle between a circle's neighbors has changed by a millionth of a radian, or by more than a tighter tolerance. So is a fit that takes an angle's error over the tolerance, or a boundary circle's neighbors to a full turn, however many fits came before.
- A fitted packing's angle errors, and a spoiled attempt's, are measured as packing measures them, against the angles and limits that were used. A circle that hadn't grown still counts as not grown. A packing holds `goals` for this, so one that I built without them has no angle errors once it's fitted.
- A failed attempt can be fitted, and keeps the faults that it had.
