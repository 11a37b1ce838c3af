# Notes

## Open questions
- A lone ring of six even posts within 0.09 m of one rim is asked to be found, but a very few can't
  be listed. If that rim is within 5 mm of an end of the range, and the posts are nearly the whole
  0.09 m in or out, moving the fit's radius into the range (rules 4 and 14) can leave one post up to
  a few millimeters beyond the tolerance (rule 1). The rules win, so five holes are left, and no
  house. A slightly wider range finds it. Is that acceptable?
- Rule 5 still lets one ring through as two houses if the better circle has posts all around, and so
  no gap. That's rare for a slight oval (README.md). For 24 posts at a radius of 7.7 m, it never
  happened in 8,000 tries with a scatter of at most 0.05 m, but did in 3 of 1,000 with a standard
  deviation of 0.05 m. Should the rule be wider still?

## Rules that must always hold
With `--same` or `--alike`, these hold across the whole list, and rules 2, 5, 7 and 9 count only the
holes that fit. Without them, every hole fits.

1. Every hole listed for a house really lies within my tolerance of its rim, measured from the
   position in my file to the center and radius that the report prints.
2. Each circle's count is exactly what I'd get by testing every hole of the site, one by one.
3. The same site, options and seed always give me the same list.
4. Every house is within the range of sizes that I gave.
5. The likeliest house comes first, and no house is listed twice. A ring repeats better houses if at
   least half of its supporting holes are theirs or stand in a gap of a close one, or if its rim
   stays within twice the tolerance of one of theirs all the way around.
   - Close: the distance between the centers, plus the difference in radius, is at most a third of
     the better house's radius.
   - In a gap: seen from the better house's center, strictly between two neighboring supporting
     holes of that house that are over 72 degrees apart.
   - Houses with different recorded `--same` texts are never close, and may share a rim.
6. On a made-up site of 3,000 holes, half a million proposals find the planted rings in seconds.
7. A house lists every hole of my site that's on its rim, once, under its own id, and the "holes"
   column says how many that is.
8. No ring that the search found is left out for a worse one, unless it repeats a better house.
9. A lone ring that scores 5 or more isn't hidden by holes that are over twice its radius from its
   center, though it may take more proposals to find.
10. No house has two holes with different recorded `--same` texts, or with rounded `--alike` numbers
    that are over `--spread` apart.
11. Every hole on a house's rim is listed for it once, as supporting if it fits and otherwise as
    other. No hole off the rim is.
12. A house's text is that of one of its own holes, and its band starts at the least of their
    numbers. If they're all unrecorded in a column, only unrecorded cells fit there.
13. A house is scored as if the site had only the holes that fit it, in a dig of the same outline.
14. A house's unrounded circle is the least-squares fit of the holes that support it, to the
    millimeter, once its radius has been moved into my range.

## Other rules
- Positions are rounded to the millimeter. If any had to be, 1 mm is taken off the tolerance, so that
  rule 1 holds for the positions as they were written, and the report says so. A hole up to 1.7 mm
  inside my tolerance may then go unlisted, which is close enough for rules 7 and 11.
- `--alike` numbers are rounded to the nearest thousandth, which takes nothing off the tolerance.
  Halves go away from zero, if written with up to nine decimals. A recorded one has to be within
  1e9 of zero.
- With `--centimeters`, a house is rounded if the rounded circle has just the same holes on its rim,
  whether they fit or not, and a radius within my range. That test takes the same 1 mm off the
  tolerance if positions were rounded. Otherwise all three numbers keep three decimals, and a line
  under the table says so. What's rounded is the millimeters that are printed without the option.
- A hole exactly at the tolerance is on the rim.
- Without an `id` column, a hole is named by its line number. A blank or repeated id is refused.
  Two holes may have the same position, and both count.
- Column names may be in any case. Only `x`, `y`, `id` and those that an option names can't be
  repeated. Every row has as many cells as the header. The file has to be UTF-8, and coordinates
  within 1e9 m of zero.
- A quote that looks like a ditto mark is refused as one even if it's never closed, or is closed by
  the opening quote of a later cell. A mistake in an earlier row is reported first.
- A triple is nearly straight if one hole is within the tolerance of the line through the other two.
- A proposal draws up to 64 triples to get a circle of a house's size, and is given up after that.
  The report says how many circles were really tried.
- With `--same` or `--alike`, a hole's proposals are drawn from the holes that fit its own text and a
  band that starts at its number. One with a number and no text tries each nearby text too. A hole
  gets no proposals if under three holes nearby fit, and the others share them all.
- A circle is passed over unless its holes, after the first three, outnumber the clutter that's
  expected on its rim. They need two standard deviations over that of the ground within twice the
  largest radius of its first hole, or three over that within about its own radius. Only holes that
  fit count, as clutter too.
- A radius that misses the range by no more than the tolerance is moved to the end of the range.
- A circle is refitted up to six times. If it still isn't the fit of its own holes, it's no ring.
- If a circle has under `--min-holes` holes, and just one or two more that fit are within two radii
  of its center, the fit of them all is tried in its place. That isn't counted as a circle tried.
- A ring's holes have to fall in at least 4 of the rim's 24 sectors.
- A hole at a house's very center is in none of its gaps.
- Equal scores are ranked by the number of holes, and then by the misfit.
- Reordering the file's rows changes which triples a seed draws.
- In a sample, `R2.7` is the seventh post of ring 2, and `P7` is clutter. Planted rings have a radius
  of 3 to 7 m, and may overlap.
- The exit code is 0 even if no house is found, 2 for a bad option or file, and 1 if output was lost.
