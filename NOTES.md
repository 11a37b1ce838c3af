# Notes

## Rules that must always hold
With `--same` or `--alike`, these hold across the whole list, and rules 2, 5 and 7 count only the
holes that fit. Without those options, every hole fits.

1. A house lists every hole of my site that's on its rim, once and under its own id, and no other
   hole. It lists a hole as supporting if it fits, and otherwise as other, and the "holes" column
   says how many support it. A hole is on the rim if it really lies within my tolerance of it,
   measured from the position in my file to the center and radius that the report prints.
2. Each circle's count is exactly what I'd get by testing every hole of the site, one by one.
3. The same site, options and seed always give me the same list.
4. Every house is within the range of sizes that I gave. Its unrounded circle is the least-squares
   fit of the holes that support it, to the millimeter, once its radius has been moved into that
   range.
5. The likeliest house comes first, and no house is listed twice. No ring that the search found is
   left out for a worse one, unless it repeats better houses. It repeats them if at least half of
   its supporting holes are theirs or stand in a gap of a close one, or if its rim stays within
   twice the tolerance of one of theirs all the way around.
   - A house is close if the distance between the centers, plus the difference in radius, is at most
     a third of the better house's radius.
   - A hole is in a gap if, seen from the better house's center, it's strictly between two
     neighboring supporting holes of that house that are over 72 degrees apart. A hole at the very
     center is in no gap.
   - Houses with different recorded `--same` texts are never close, and may share a rim.
6. On a made-up site of 3,000 holes, half a million proposals find the planted rings in seconds.
7. A lone ring that scores 5 or more isn't hidden by holes that are over twice its radius from its
   center, though it may take more proposals to find.
8. No house has two holes with different recorded `--same` texts, or with rounded `--alike` numbers
   that are over `--spread` apart. Its text is that of one of its own holes, and its band starts at
   the least of their numbers. If they're all unrecorded in a column, only unrecorded cells fit
   there.
9. A house is scored as if the site had only the holes that fit it, in a dig of the same outline.

## Other rules
### The file
- The file has to be UTF-8, and every row has as many cells as the header.
- Column names may be in any case. Only `x`, `y`, `id` and those that an option names can't be
  repeated.
- Without an `id` column, a hole is named by its line number. A blank or repeated id is refused.
  Two holes may have the same position, and both count.
- Coordinates and recorded `--alike` numbers have to be within 1e9 of zero.
- The report says so if any position had to be rounded to the millimeter. The 1 mm that's then taken
  off the tolerance keeps every listed hole within it as it was written. A hole up to 1.7 mm inside
  my tolerance may go unlisted, which is close enough for rule 1.
- Rounding an `--alike` number takes nothing off the tolerance. Halves go away from zero, if they're
  written with up to nine decimals.
- A quote that looks like a ditto mark is refused as one even if it's never closed, or is closed by
  the opening quote of a later cell. A mistake in an earlier row is reported first.

### The search
- A hole exactly at the tolerance is on the rim.
- A triple is nearly straight if one hole is within the tolerance of the line through the other two.
- A proposal draws up to 64 triples to get a circle of a house's size, and is given up after that.
  The report says how many circles were really tried.
- Reordering the file's rows changes which triples a seed draws.
- With `--same` or `--alike`, a hole's proposals are drawn from the holes that fit its own text and
  a band that starts at its number. One with a number and no text tries each nearby text too. A hole
  gets no proposals if under three holes nearby fit, and the others share them all.
- A circle is passed over unless its holes, after the first three, outnumber the clutter that's
  expected on its rim. They need two standard deviations over that of the ground within twice the
  largest radius of its first hole, or three over that within about its own radius. Only holes that
  fit count, as clutter too.
- A circle is refitted up to six times. If it still isn't the fit of its own holes, it's no ring.
- If a circle has under `--min-holes` holes, and just one or two more that fit are within two radii
  of its center, the fit of them all is tried in its place. That isn't counted as a circle tried.
- A ring's holes have to fall in at least 4 of the rim's 24 sectors.

### The output
- `--centimeters` rounds the millimeters that are printed without it. In deciding whether a house
  keeps its holes, it goes by all those on the rim, whether they fit or not, and takes the same 1 mm
  off the tolerance if positions were rounded.
- In a sample, `R2.7` is the seventh post of ring 2, and `P7` is clutter. Planted rings have a
  radius of 3 to 7 m, and may overlap.
- The exit code is 0 even if no house is found, 2 for a bad option or file, and 1 if output was
  lost.
