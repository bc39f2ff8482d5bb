# Reviews

## 2027-01-09, after fitting was added
One bug was found.

### What was tried
Everything went through a caller that isn't committed.
- 30,000 grids, strips, fans, flowers, nested rings and ragged maps. Each that packed was packed again from a mix of its own radii, angles and limits. The radii came back in all but one, which was `NotPacked` at the limit of floats that NOTES.md gives.
- 100,000 boundaries in whole degrees, with many ties, against an exact test of whether they're possible. Just the impossible ones were refused as bad boundaries.
- 37 large shapes of up to 100,000 circles. 15 of them were also renumbered, and packed at tolerances of 1e-14 and 0.1, to compare outcomes and times.
- Fitting 15,200 packings and failed attempts to a page. Each that fitted was inside it, centered, and reached two sides.
- Fitting again and again, map coordinates, radii from 5e-324 to 1.7e308, and patterns with a hole, a handle, a twist or a pinch.

### Bug: the corners' numbers decide whether a long strip with least radii packs
**Input.** With n = 10,000, take the triangles `[i, i + 1, n + 1 + i]` and `[i + 1, n + 2 + i, n + 1 + i]` for each i in `0..n`. Swap the numbers 0 and 1000 wherever they appear. The boundary is `least_radii(pattern, 1.0, pi)`, but for `:at_least(2.0, pi)` at corner 10,000. The options are the defaults.

**The right answer** is a packing with radii from 1 to 2 and no overlap, in which circle 5000 has radius 1.30619. Without the swap, that's what both ways of packing return, in 17 rounds and 0.2 seconds, and the swap only renames two circles. Every corner may grow and no limit is under 180 degrees, so README.md promises an answer "as far as floats and your rounds allow", and 17 rounds are enough for this strip. Its warning on long strips is about ones ten times as long, whose sides drift apart.

**What it did.** `pack` and `pack_without_overlap` each took 16 seconds, and failed with "no packing after 500 rounds: the angle at corner 398 is off by 0.000010182892398180599 radians". With a higher `max_rounds`, `pack` found the right answer in 900 rounds and 30 seconds.

It isn't a rare numbering. With n = 20,000 and `:at_least(5.0, pi)` at corner 10,000, the strip packs in 18 rounds and half a second, but 22 of 40 random numberings of it failed. One of those needed 4,874 rounds and 105 seconds. With n = 3,000, none of 40 needed over 36 rounds.

### For the owner to decide
README.md or NOTES.md names each of these gaps, so they aren't counted as bugs.
1. **`fit` refuses some small packings on an ordinary page,** though the ticket says that it works on what either way of packing gives. Put 11 nested rings of 3 circles around one, with boundary radii of 1. Those 34 circles pack, but are `spoiled` on a page of 210 by 297, since the middle ones are specks. So were 9 of 3,000 ragged maps of 80 places that were packed without overlap, on a page of 190 by 277. Should a speck that nobody can see stop a fit?
2. **Packing without overlap fails on most large ragged maps.** With least radius 1 and limit 350 degrees, it failed on 8 of 400 maps of 1,000 places, 16 of 100 of 2,000, and 80 of 100 of 5,000. README.md gives no rate above 1,000 places. In three maps of 5,000 that I looked into, 195 degrees still left an overlap, and at 180 the largest circle was over 10^16 times the smallest. A tolerance of 1e-4 didn't help. The failure only says that two circles overlap, with no hint that floats ran out. Is that enough for maps of this size?
3. **Fitting twice can take an angle out of the tolerance, with no warning.** Pack a flower of 5 with every boundary angle 3π/5. Fit it to a square of side 0.008 whose least corner is (500000, 5000000), and then to one of side 0.003 there. Both fits succeed. An angle is then off by 1.06e-6, against rule 4, while `worst_angle_error()` says 4e-16. It's too small to see, but matters to anyone who relies on the reported errors.
4. **`fit` doesn't know the tolerance that you packed with.** Pack that flower at 1e-12, and fit it to a square of side 1 at the same place without giving the tolerance again. It succeeds with a gap of 9e-10, which it reports, and an angle that's off by 1e-9, which it doesn't.

## 2027-01-09, a second look
One small bug was found. The strip's bug above is still there.

### What was tried
Everything went through a caller that isn't committed.
- 48,000 small patterns, each packed again renumbered, mirrored, in another unit and at two other tolerances. Wherever floats had room, the first three changed neither the outcome nor the radii.
- 3,000 packings whose boundaries were mixed, subdivided up to five times, packed and fitted. None became impossible, and all fitted.
- 97,000 packings with radii up to 10^12 apart, packed again from their own radii, angles and limits. No circle grew much too far, and the refusals began at the limit of one part in 10^12 that NOTES.md gives.
- Delaunay meshes, hubs, rings, tubes and strips of up to 280,000 circles, with known answers, and with boundaries that are only just impossible. Each of those boundaries was refused within 3 seconds. Two bad angles on a large grid were named, and no others.
- 4,000 strips of up to 3,000 long with least radii, numbered in order. None needed 100 rounds.
- 290,000 small boundaries in round numbers, many with circles that end exactly at their limits.
- README.md's three examples from another project, and the demo.

### Bug: a circle that ends exactly at its limit can grow by rounding alone
**Input.** Take the flower `[[0, 1, 2], [0, 2, 3], [0, 3, 4], [0, 4, 1]]`. Give corners 1 to 4 the conditions `:at_least(r, pi / 2.0)`, with r being 1, 3, 2 and 3. The options are the defaults.

**The right answer** is a square of four circles of radius 3, in which circles 1 and 3 have grown, and circles 2 and 4 have exactly 3. README.md says that a corner "keeps exactly the radius r if its angle is then at or under the limit", and NOTES.md that "rounding alone doesn't make a circle grow". With r being 3 at all four corners, all four do keep exactly 3.

**What it did.** `pack` and `pack_without_overlap` both succeed, and give circle 2 a radius of 3, but circle 4 one of 3.0000000000000013.

Nobody could see that in a drawing. But comparing a radius with its least one is the only way to tell which circles had to grow, as the demo does to color them, and it wrongly picks circle 4. It happens with a plain radius too. On small grids with limits of 60 degrees for each triangle, least radii of 1, 2 or 3 and one plain radius of 3, it did in 624 of 60,000.

### For the owner to decide
README.md names both of these gaps, so they aren't counted as bugs.
1. **A strip with small circles inside it fails at a much shorter length than README.md's 100,000.** Take the strip of the first review, with n = 10,000 and no swap. Cut every triangle into three around a new corner, and do that three times in all. With boundary radii of 1, the smallest circle is 0.022, and the result is `NotPacked`, with a worst gap of 3.7e-6. A strip of 3,000, with 12,000 corners dropped into random triangles, failed too. Is that still acceptable? If so, README.md should give the shorter lengths.
2. **A pattern that's beyond floats can take minutes to fail.** Make a capped tube of 36,001 corners, with 3,000 rings of 12 around one corner, and give it `least_radii(pattern, 1.0, 350.0.to_radians())`. Its middle circles are too small for a float, so it has to fail. `pack` takes all 500 rounds and 16 seconds to say so. `pack_without_overlap` takes 3 minutes to say the same, though the boundary's angles are about 150 degrees, so lowering the limits can't help. README.md warns of 13 tries, but its example of that size takes 3 seconds. Should it give up sooner?
