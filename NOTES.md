# Notes

## Open questions about the spec
- **May circles that aren't neighbors overlap?** The spec asks only for contacts and their order, and the boundary can force an overlap, since it decides the whole packing. So such a packing counts as a success.
- **What is the tolerance measured in?** A gap is measured as a share of the two radii added together, so that it means the same for large and small circles. An angle's error is in radians.
- **Are radii and angles either-or?** Each boundary corner takes one or the other, and a boundary may mix them.

## Rules that must always hold
1. Every corner gets exactly one circle, of a real, positive size.
2. A circle's neighbors go around it in the order that I gave, and around an inner circle exactly once.
3. If I'm told that it worked, every two circles that should touch do, within my tolerance.
4. The radii that I gave come back unchanged, and the angles that I gave are met within my tolerance.
5. A pattern is refused exactly when it isn't a single patch without holes, and I'm shown a place that's really at fault.
6. The errors that I'm shown are those of the circles that I got.
7. Subdividing gives a finer copy of the same patch, in which my corners keep their numbers.
