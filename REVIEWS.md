# Reviews

## 2027-01-06, at 4dbf490 (after `--centimeters`)

### Bugs, worst first
**1. A few strays off the rim move a perfect ring's center and radius by centimeters.**

    { tmp/main sample --holes 100 --rings 0 --width 30 --seed 5
      awk 'BEGIN { for (i = 0; i < 40; i++) { a = i * atan2(0, -1) / 20
        printf "s%d,%.3f,%.3f\n", i, 15 + 5 * sin(a), 15 + 5 * cos(a) } }'
    } | tmp/main search - --top 1 --centimeters

- Right: center 15.00, 15.00, radius 5.00 and misfit 0.000, as it prints without the strays. The 40
  posts are on that circle to the millimeter. README.md says that a circle is refitted to its holes
  by least squares, and the owner copies these numbers into the site report.
- Got: **14.96**, 15.00, radius **5.03** and misfit **0.040**, though it lists just those 40 posts.
  Without `--centimeters` it's 14.957, 15.004 and 5.026, and the same with seeds 2 and 3, or with
  20 million proposals.
- How often: over sample seeds 1 to 20, the center is 3 cm or more off on 9 sites, and on 15 with
  100 posts. On 40 default samples, 7 of the 200 planted houses are over 2 cm from the least-squares
  center of their own listed holes. House 1 of `sample --seed 28` is 4 cm off.

**2. A ring of a few posts isn't found, with nothing else in the file.**

    printf '%s\n' x,y 0.507,5.049 4.487,2.023 4.090,-2.942 -0.494,-4.921 -4.629,-2.087 \
      -3.996,2.875 | tmp/main search -

- Right: one house of six holes, near 0, 0 with radius 5. The posts are evenly spaced, and within
  0.08 m of that rim, which is about half of the tolerance. README.md's reasons for a miss are luck
  and clutter, and neither applies.
- Got: `No ring of 6 or more holes was found.`, even with 20 million proposals. With
  `--min-holes 4`, it lists five of them.
- No circle through three of those posts has all six. But these six are missed too, though the
  circle through the first, fifth and sixth has them all: `0.499,4.969 3.856,3.387 4.866,-0.142
  3.635,-3.591 0.205,-4.935 -3.201,-3.736`.
- How often: 1 of 100 lone six-post rings with posts up to 0.08 m off the rim. At 0.14 m it's 20 of
  100, and 1 of 100 with seven posts, and none with eight.

**3. Under `--alike`, one ring with deeper posts on one side is listed as two houses.**

    { echo x,y,depth
      printf '%s,0.6\n' 0.51,5.05 1.8,4.74 2.88,4.0 3.82,3.12 4.61,2.08 4.97,0.81 5.0,-0.5 \
        4.65,-1.76 4.07,-2.93 3.18,-3.88
      printf '%s,0.2\n' 2.06,-4.57 0.8,-4.88 -0.5,-4.96 -1.76,-4.66 -2.94,-4.09 -3.93,-3.22 \
        -4.62,-2.08 -4.94,-0.81 -4.97,0.5 -4.64,1.76 -4.0,2.88 -3.12,3.81 -2.05,4.55 -0.8,4.91
    } | tmp/main search - --alike depth --spread 0.1

- Right: one house, with the deep posts as its other holes. All 24 posts are within 0.081 m of one
  rim. Rule 5 says that no house is listed twice, and only different `--same` texts may share a rim.
- Got: a house of 14 at -0.041, -0.036 with radius 4.966, and a second of 8 at 0.162, -0.031 with
  radius 4.865. Every hole of the second is also listed as on the first's rim. It scores 6.7, which
  is above README.md's range for chance. The pair does just pass NOTES.md's two tests for a repeat.
- How often: 4 of 12 such rings got a second house.

### For the owner to decide
These follow the rules as they're written, but could hurt a user.
- **`--centimeters` leaves some houses in millimeters,** to be rounded by hand, though the ticket
  asks for all. It's the open question in NOTES.md. If the file's positions had to be rounded, the
  line under the table can also be untrue: in 96 of my random houses, the rounded circle was in
  range and had just the listed holes, at the tolerance that was given.
- **One stray can give a house its phase.** Take 16 posts, with 4 in phase A and 12 unrecorded, among
  300 strays of phase A in a 30 m square. `--same` lists the house as `-`, without its four dated
  posts. Add one Roman hole on the rim, and it's listed as `Roman`. Should the best score win here,
  as it does among bands?
- **A wide range of sizes loses houses without a warning.** On the default sample, `--max-radius 40`
  gives a best score of 11.9, which is that of the fifth house, and the best should be 23.3. With
  20 million proposals five scores of 11.9 or more are back. Should the report say when there are
  too few proposals for the range?
- **A score depends on which way the grid points.** A lone ring of 24 even posts scores 18.5 if one
  is due north, and 38.3 when it's turned by 6 degrees.
- **Ditto marks swallow rows.** If two cells of an ignored column are a bare `"`, the rows from the
  first to the second are one cell, as CSV has it. Ten holes became seven, and only the heading's
  count showed it.

### Tried, with nothing else found
- 8,111 random sites (34,960 houses), checked in decimal arithmetic against the file: each rim's
  holes, which of them fit, counts, range, order, misfit and clockwise order. Each was also run with
  `--centimeters`, and with a smaller `--top`. They had radii from 2 mm to 40 m, both sides of the
  limit for batches, negative and national coordinates, the map's corner, repeated positions, and
  positions finer than a millimeter. The rounding to centimeters was always right.
- Rule 9: 2,805 rings and arcs that score 5 to 8, each found again inside a palisade.
- Files: a byte order mark, CR and CRLF, blank lines, UTF-16, odd numbers, ids and column names, the
  same file twice, one cut short, a link, a folder, a pipe from `sample`, and a full disk. The
  largest values of `--top`, `--min-holes`, `--seed` and `--spread`. One core against four.
- Speed, with up to 3,000 holes as stake walls, fences, a lattice, a tight cluster, and 500 at one
  spot. The slowest was 19 s, for stake houses rebuilt on one spot.

## 2027-01-07, at 806d5dd (a second look, at what the first left out)
The program is the same as in the review above, whose findings aren't repeated here.

### Bugs, worst first
**1. On a small, crowded dig, pure clutter gets a house's score, and outranks real houses.**

    tmp/main sample --rings 0 --width 15 --holes 400 --seed 8 | tmp/main search -

- Right: scores in the range of chance, since the site has no ring. README.md says that at 6 "about
  one circle in a million would do as well", and that the score "allows for how crowded the ground
  is".
- Got: **9.6, 8.6, 8.0, 7.6 and 7.5**, all within a meter of the middle of the dig, with no warning.
  By that scale, 9.6 is one circle in four billion, and 500,000 were tried. The first circle's score
  works out at 4.1 if the same clutter carries on past the edge of the dig.
- How often: over sample seeds 1 to 40, the best score was from 6.9 to 11.4, where README.md's sites
  with no rings give 4.3 to 6.1. It was above 6.1 on 33 of 40 with 200 holes, and on 32 of 40 with
  400 holes in a 20 m square.
- It changes the order too. In `sample --rings 1 --width 15 --holes 300 --seed 66`, the planted ring
  of 17 posts is **fourth** at 7.5, and the first house, at 9.9, has none of its posts. With clutter
  past the edge, the ring works out at 5.1, and the three above it at 3.8 or less. Over seeds 1 to
  100, the ring was listed below first place on 25 sites, and on 19 of them it would then have
  beaten all those above it.

**2. One house is listed as two if it's slightly oval, or just outside the range of sizes.**

    awk 'BEGIN { print "x,y"; for (i = 0; i < 24; i++) { a = (i + 0.5) * atan2(0, -1) / 12
      printf "%.3f,%.3f\n", 5.2 * sin(a), 4.8 * cos(a) } }' | tmp/main search -

- Right: one house at most. The file is one ring of 24 posts, 10.4 by 9.6 m, all within 0.2 m of one
  rim. Rule 5 says that no house is listed twice.
- Got: **two houses, scoring 16.4 and 14.8**, at 0.000, -0.274 with radius 5.160 and at 0.000, 0.373
  with radius 5.230. They read as a house and its rebuilding, and neither is at the ring's center.
  It's the same with seed 2 and 20 million proposals.
- A round house does it too, if its radius is 7.7 m and the range ends at 7.5:

      awk 'BEGIN { print "x,y"; for (i = 0; i < 24; i++) { a = (i + 0.5) * atan2(0, -1) / 12
        r = 7.7 + 0.02 * (i % 5 - 2); printf "%.3f,%.3f\n", r * sin(a), r * cos(a) } }' |
        tmp/main search -

  That gives two houses that score 8.4, at -0.204, 0.132 and at 0.111, -0.216, each with 11 posts and
  a radius of 7.500. With `--max-radius 8` it's one house of 24, which scores 42.2.
- How often, with 24 posts scattered by up to 0.05 m: 41 of 50 such ovals gave more than one house,
  and all 50 at 10.6 by 9.4 m. So did all 50 rings at each radius tried from 7.7 to 7.9 m, and at
  2.25 and 2.3 m. At 7.7 m, the second house always scored above README.md's range for chance.
- These pairs pass NOTES.md's two tests for a repeat, like that of bug 3 above, and README.md now
  says that one ring can give two circles. But they need no option, and nothing in the report says
  that the two are one ring.

### For the owner to decide
- **Ten centimeters more on `--max-radius` can make a search 40 times slower.** On
  `sample --holes 3000 --rings 12 --width 70` with 20 million proposals, 16.2 takes 1.5 s and 13 MB,
  and 16.3 takes 62 s and 721 MB. README.md gives the limit, but a wide range is just where more
  proposals are needed. Is a minute acceptable there?
- **More posts can lower a ring's score.** Alone in the file, a ring of radius 3 m scores 33.7 with
  24 posts, 21.0 with 100 and 15.2 with 200. Should a stake wall rank below a ring of posts?
- **A square building can be listed as a roundhouse.** One of 6 by 6 m with a post every meter
  scores 7.7, and one of 10 by 10 m with a post every half meter scores 8.4. Should README.md warn
  of that?

### Tried, with nothing else found
- Batches against the search one by one, which `--same` on a constant column gives: the same houses
  on 1,978 random sites, with largest radii from 0.02 to 16.2 m, tolerances from 1 mm to nearly the
  smallest radius, narrow strips, lattices, and several values of `--top` and `--min-holes`.
- Rule 13: 24,547 scores under `--same` and `--alike`, on 5,005 sites with up to 80% of the cells
  unrecorded, each worked out again from just the holes that fit. All agreed.
- Rule 9 at tolerances of 0.25 to 0.5 m: 378 rings and arcs, each found again inside a palisade.
- Houses rebuilt 0.2 to 1 m apart, which were always told apart from 0.5 m. Trenches 4 m wide, whose
  clutter scored under 4.
- Odd `--alike` numbers, columns named in other scripts or by both options, `--same id`, a wholly
  blank column, cells that span lines, and files with no rows.
- A million holes (0.9 s, 99 MB), `--top 100000`, a tolerance of 2.4 m, and 20 million proposals
  with `--same` (9 s).
