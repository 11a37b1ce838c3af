# Roundhouses from post holes

Centuries of rebuilding can leave an excavation covered in post holes with no obvious pattern.
`roundhouses` is a command that searches those holes for rings. You give it their positions and a
range of house sizes, and it ranks the likeliest roundhouses, each with its center, its radius and
the holes that support it.

## Running a search
From the top of this project, these commands build the program, make up a site of 3,000 holes with
five planted rings, and search that site:

    stet build -o tmp/roundhouses
    tmp/roundhouses sample > tmp/site.csv
    tmp/roundhouses search tmp/site.csv --min-radius 2.5 --max-radius 7.5 --top 6

The search takes about 0.01 s on four cores. Its report begins like this:

    Tried 500,000 circles among 3,000 holes, with seed 1.
    Radius 2.500 to 7.500 m, tolerance 0.150 m.

    rank  score  center x  center y  radius  holes  misfit
       1   21.1    80.339    61.206   6.998     25   0.045
       2   15.1    16.673    15.757   5.372     21   0.051
       3   15.1    77.818    85.253   5.815     19   0.048
       4   12.9    93.980    48.293   5.008     18   0.053
       5   11.9   114.984   135.000   4.925     16   0.040
       6    5.2    43.062   122.897   6.670     11   0.063

    Supporting holes, clockwise from north:
       1  R3.5, R3.6, R3.7, R3.8, R3.9, R3.10, R3.11, R3.12, R3.13, R3.14, …

Your own site is a CSV file with the columns `x` (east) and `y` (north) in meters, and perhaps `id`.
examples/dig.csv is a small one. Other columns are ignored, unless an option names them. National
grid coordinates are fine. To read standard input, give `-` as the file.

| Option | Default | What it does |
|-|-|-|
| `--min-radius`, `--max-radius` | 2.5, 7.5 | These are the range of house sizes, in meters, up to 40. |
| `--tolerance` | 0.15 | A hole may be this many meters from the rim. It can be up to 5, and has to be below the smallest radius. |
| `--min-holes` | 6 | A house needs at least this many holes. |
| `--proposals` | 500000 | The search tries this many circles. |
| `--top` | 10 | The report lists at most this many houses. |
| `--seed` | 1 | The same seed gives the same list. |
| `--same COLUMN` | | A house's holes all have the same text in that column, such as a phase. |
| `--alike COLUMN --spread N` | | Their numbers in that column, such as depths, differ by at most N. |
| `--centimeters` | | Centers and radii are rounded to the centimeter. |

## Reading the list
The **score** says how hard a ring is to explain as chance: at 6, about one circle in a million
would do as well. It rewards holes that are close to the rim and spread all around it, and allows
for how crowded the ground is. The **misfit** is the holes' typical distance from the rim, in
meters.

The clutter is the holes within two radii of the center, and some of that ground may not have been
dug. The **dig** is taken to be the convex outline of all the holes in the file, whatever their
phase or depth. Each hole that's off the rim counts as 4A/B holes, but never less than one, where A
is the dig's area within one radius of the center, and B its area within two.

The **center and radius** are the least-squares fit of the house's supporting holes, to the
millimeter. A radius that misses your range by no more than the tolerance is moved into it.

A ring is **left out as a repeat** if at least half of its holes belong to better houses, or stand
in a gap of over 72 degrees between the posts of a close one. So the two sides of a slightly oval
ring make one house, while a house that was rebuilt nearby, with posts all around, is listed.
NOTES.md has the exact rule.

An id with a comma, a quote or a control character is printed in quotes, as in `"12, 13"`. Inside
them, a quote is `\"`, a backslash is `\\`, and a control character has its code, as in `\u{1b}`.

Among so many circles, some score well by luck. On 40 made-up sites like the one above, but with no
rings, the best scored from 4.3 to 6.1, and with 400 holes in a 15 m square, from 3.7 to 6.8. So
house 6 is clutter, and a small house on crowded ground can rank below such circles.

## Holes that belong together
If you've recorded a phase or a depth for each hole, you can ask for houses whose holes could have
stood together. The ring in examples/dig.csv is one house of 16 posts without those columns, but
with them it's a house and its rebuilding:

    tmp/roundhouses search examples/dig.csv --same phase --alike depth --spread 0.1

That prints this report:

    Tried 500,000 circles among 17 holes, with seed 1.
    Radius 2.500 to 7.500 m, tolerance 0.150 m.
    A house's holes have the same phase.
    A house's holes differ in depth by at most 0.100.

    rank  score  center x  center y  radius  holes  misfit  phase           depth
       1    7.2    10.007    19.999   4.993      8   0.019  early  0.180 to 0.260
       2    5.7    10.004    20.017   5.020      7   0.014   late  0.550 to 0.620

    Supporting holes, clockwise from north:
       1  101, 103, 107, 108, 110, 112, 114, 116
       2  102, 104, 106, 109, 111, 113, 115

    Other holes on the rim, clockwise from north:
       1  102, 104, 105, 106, 109, 111, 113, 115
       2  101, 103, 105, 107, 108, 110, 112, 114, 116

A house then has only the holes on its rim that **fit** it, and is scored as if the dig had no
others.
- Under `--same`, a house has the text of one of its own holes, and holes with that text fit. Cells
  are trimmed, and then compared exactly.
- Under `--alike`, its band runs from the least number among its own holes to N above that, and
  holes in the band fit. Numbers are rounded to the nearest thousandth.
- A cell that's blank, `-` or `?` is unrecorded, and fits every house. If all of a house's holes are
  unrecorded in a column, the table shows `-`, and only unrecorded cells fit there.

The table gains each house's text, and its holes' least and greatest numbers. Holes that are on a
rim but don't fit, such as deep door posts, are listed last, as "Other holes on the rim". Two houses
with different recorded texts may share a rim.

Under `--alike`, the band with the best score wins, even if another has more holes. So a house can
lose its shallowest or deepest post, though that's within the spread of the rest. The post is then
shown among the other holes.

## Centers and radii to the centimeter
With `--centimeters`, `center x`, `center y` and `radius` are still in meters, but have two
decimals. Halves go away from zero, so 5.025 becomes 5.03 and -20.455 becomes -20.46, while -0.004
becomes 0.00. The houses, their order, their holes, the heading and the other columns are the same.

Rounding can move a rim by up to 12 mm. **A house stays in millimeters** if that would take a listed
hole beyond the tolerance, bring an unlisted one within it, or put the radius outside your range.
So a circle that you copy from the table always has the holes that are listed for it. A line under
the table names each such house. On made-up sites at the default tolerance, it's about 1 house in
40, and it's commoner on crowded ground or with a tight tolerance.

## Limits
- **The search is random, and can miss a ring.** If another seed gives different leading houses,
  raise `--proposals`. That won't find a ring that has too few holes to stand out from the clutter
  right beside its posts, as well as from that of the wider ground, since such a circle is never
  scored. A ring of 16 posts is missed if a wall of 150 stakes stands 0.6 m outside it, and a
  palisade of 700 beyond that.
- **A wide range of sizes needs more proposals.** With `--max-radius 40`, the sample above loses
  most of its rings, and `--proposals 20000000` brings them back, in about half a minute.
- **A rough ring of few posts may be missed.** At the default options, a lone ring of six or more
  evenly spaced posts is found if they're all within 0.09 m of one rim in the range.
- **A very few rings of six posts are missed at an end of the range,** even so. If the rim is within
  5 mm of that end, and the posts are nearly the whole 0.09 m in or out, moving the radius into the
  range can leave one post beyond the tolerance. A slightly wider range finds the ring.
- **An L-shaped dig or separate trenches still flatter clutter,** since the ground between them is
  taken to have been dug, and to be empty.
- **Two close part-rings may be merged,** if one stands in the other's gap.
- **A ring may now and then be listed twice,** if the better circle has posts all around, and so no
  gap. With 24 posts scattered by up to 0.05 m, that happened to 1 or 2 ovals in 50 at 10.4 by 9.6
  m, to 1 in 8 at 10.6 by 9.4 m, and to all at 11 by 9 m. More scatter makes it commoner, and can
  occasionally double a round ring that's just outside the range.
- **Scores vary with the grid's direction,** since a rim's 24 sectors start at north. A lone ring of
  24 even posts scores 18.5 if one is due north, and 38.3 when it's turned by 6 degrees.
- **A wall of many stakes can score less than a ring of 24 posts.** Alone in the file, a ring with a
  radius of 3 m can score 33.7 with 24 posts, but only 15.2 with 200 stakes.
- **A square building can score well,** since a circle can pass near many of its posts.
- **Some files from spreadsheets are refused.** A trailing row of empty cells is refused, so delete
  it. Line ends that are only a CR are refused too, so save the file with LF or CR LF.
- **A ditto mark (`"`) is refused,** since it would open a quoted cell, and swallow the rows up to
  the next one. A quote is taken for one if its cell spans lines, and it's directly followed by a
  comma or a line end. Other cells may span lines.
- **If an option is given twice, the last one counts.** There's no warning.

## What's proved, and what's only tested
Stet's compiler proves some rules for every site and every setting. The rest are only tested, which
means that they've held on the sites that were tried.

**These rules are proved:**
- Each proposal's count is what testing every hole of the site that fits, one by one, would give.
  That covers the vector code. Without `--same` or `--alike`, every hole fits.
- Each hole of a house is within the chosen tolerance of its rim, in whole millimeters. If any
  position had to be rounded, the tolerance is 1 mm less, here and below.
- A house lists every hole of the site that's on its rim, just once, with that hole's own id and
  position: as supporting if it fits, and otherwise among the other holes. It lists no hole that's
  off the rim. The report's "holes" cell is the number that fit, which is at least `--min-holes`.
- No house has two holes with different recorded texts, or with numbers over the spread apart. Its
  text is that of one of its own holes, and its band starts at the least of their numbers.
- Every house is within the range of sizes.
- A house's unrounded circle is what the fitting formula gives for just its supporting holes. That's
  checked for each circle, which is dropped if it fails. The formula itself is only tested.
- The houses are in order of their unrounded scores, then of holes, and then of misfit. There are at
  most `--top`.
- No house is listed twice, in this sense: under half of its supporting holes belong to better
  houses or stand in a gap of a close one, and no two unrounded rims stay within twice the tolerance
  of each other all the way around, unless their recorded texts differ. Working out a hole's
  direction from a center is only tested.
- With `--centimeters`, a rounded circle is the house's own to the nearest centimeter, with halves
  going away from zero. A house is rounded exactly when that circle has just the listed holes on its
  rim, and is within the range of sizes.
- The search ends.

**The proofs have limits:**
- They're about the houses that are listed, so an empty list would meet them. Finding a house and
  scoring it are only tested, and so is measuring the dig.
- Reading the options and the file is only tested. That includes rounding its positions and numbers,
  telling which cells are unrecorded or have the same text, and refusing ditto marks.
- Printing the report is only tested, apart from the "holes" cell.
- They say nothing about a run that stops at a failed check.
- It's only partly proved that no good ring is lost once it's found. The last section says how far.

**These things are only tested:**
- The printed houses are true of the positions in the file, even if those had to be rounded,
  and each id reads back as it was written.
- `--centimeters` changes nothing but those three columns, and the lines on unrounded houses.
- The same seed gives the same list, on one core or several. The compiler does see to it that the
  search can't read a clock or any other source of chance.
- The scores and the misfits are right, and a house's holes run clockwise.
- A house scores about the same wherever a convex dig stops, and the dig's area is what adding up
  thin strips gives.
- Each house's circle is within half a millimeter of a fit that's worked out separately.
- A slightly oval ring, or one that's deeper on one side, is one house. One that's just too large is
  one at most.
- A lone ring of six or more evenly spaced posts within 0.09 m of one rim is found, apart from the
  few at an end of the range.
- Planted rings come first, within seconds, among 3,000 holes with half a million proposals.
- A lone ring that scores 5 or more is found beside a palisade, a fence or a cluster of stakes.
- A house is scored as if the dig had only the holes that fit it, and the others don't hide it.
- On a lone rim, the first house is the best that any text and band would give.
- Planted rings come first, within seconds, among 3,000 holes with phases and depths.

# For programmers
`stet prove --thorough` proves the claims, and `stet test --thorough --scripts` runs the tests. Each
module's tests are beside it, those of the whole command are in src/commands/, and the scripts in
test/ run the built program on large sites. NOTES.md has the rules that must always hold.

## How it works
src/site_file.stet reads the site, and src/search.stet searches it. Each step of a search works from
one **setup**, which has the site, its grid and the settings (src/setup.stet).

Each hole anchors a share of the proposals, which are circles through it and two random neighbors.
The holes on each rim are counted. A circle whose count stands out, among all those neighbors or
just the nearest (src/clearing.stet), is refitted to its holes by least squares. One that has too
few holes gets a second look, if there's little else around it (src/lone.stet). A circle is dropped
if refitting hasn't settled it, and src/sound.stet says what else it takes to be listed. It's scored
on its **surroundings**, which are the ground within two radii (src/rating.stet, src/dig.stet). The
rings are then ranked (src/ranking.stet), and the repeats are left out (src/repeats.stet).

Positions and circles are whole millimeters, so the rim test is exact, and the circle that's printed
is the one that was tested. src/plain.tests is that search, written as simply as it can be.

The program gives the same answers with far less work:
- The site is cut into plots, which the cores share (src/plots.stet). A plot's proposals go through
  each step in **batches**, sixteen to a vector (src/batches.stet).
- Circles are drawn and refitted in 32-bit floats, with a bound on the error. One that could round
  to another millimeter is done again by the plain code (src/triples.stet, src/moments.stet).
- An atlas narrows each rim down to a few dozen holes, which are tested sixteen at a time
  (src/atlas.stet).
- A refitted circle gets a quick ceiling on its score (src/follow_up.stet,
  src/ceiling.stet), and is only rated if that could put it in the list (src/leads.stet).

A plot is searched **one by one** instead (src/proposal.stet, src/patch.stet) if the largest radius
and the tolerance add up to over 16.382 m, if it has under 100 proposals, or at the edge of the map.

With `--same` or `--alike`, the whole site is searched one by one (src/kindred.stet). A text and a
band make a **kind** (src/kinds.stet), and each hole draws from the neighbors of its own kind. If
another kind has more of a circle's holes, the circle is refitted and scored for that one too.

## Speed
These figures are for `--proposals 20000000 --top 100`, on four cores with AVX-512:

| Site | Time | Memory |
|-|-|-|
| `sample --holes 20000 --rings 60 --width 250` | 0.11 s | 11 MB |
| `sample --holes 3000 --rings 12 --width 70` | 0.14 s | 14 MB |

Without AVX-512 they take half as long again. Searching one by one is many times slower. So is a
site with a tight cluster of holes, or a `--top` that's more than a crowded site has houses for,
since nearly every circle then has to be rated. Measuring the dig adds up to half to the time on a
small one, and can double it if the outline has hundreds of corners, as a perfectly round palisade's
does.

With `--same` and `--alike`, 3,000 holes in four phases take 0.1 s at the default proposals in a
70 m square, and 7 s in a 15 m one. A spread that lets in nearly every hole is the slowest: about
20 s for 3,000 holes in a 30 m square.

## More on the proofs and the tests
The claims are on `search` in src/search.stet, `Atlas.count`, `Patch.count_on_rim` and
src/centimeters.stet, and most lemmas are in src/proofs/. `stet prove` shows that each plot's search
ends, and so do rating and choosing the rings. `stet release` shows it for the whole program.

**That no good ring is lost, once it's found, is only partly proved.** To save time, a circle can be
dropped by its *ceiling*, which is a quick estimate that its score shouldn't exceed. These steps are
proved, each by itself:
- A plot's shortlist only drops a circle whose ceiling is at or below that plot's cutoff.
- When the search finishes, every cutoff is below the last house's score. If the list isn't full,
  every cutoff is below zero.
- If a kept circle passes the check on its fit, and has enough holes and a ceiling that's not below
  its score, it's listed, or it repeats houses that are at least as likely, or the list is full of
  those.
- With `--same` or `--alike` there are no ceilings or shortlists, and that last step holds for every
  ring that's handed on to be ranked.

That the ceilings are high enough, and that every refitted circle reaches the shortlist unless its
ceiling is too low, are only tested. A score takes `atan2`, `exp` and `log10`, which the prover
can't follow.

**The program checks these as it runs,** and stops if one fails:
- Each counted rim lies wholly inside the area whose holes were gathered.
- No ring that's rated for the list scores above its ceiling. This can't see a circle that was
  dropped unrated.
- No score or misfit is a NaN.

**These parts of the fast search are only tested:**
- Batches draw, pick out and refit the same circles as the plain code. The error bounds of their
  32-bit floats are argued in comments, and the quick fit's error is measured against its bound.
- No score is above its ceiling. The sectors are tried at the holes nearest to each edge, at every
  distance, and the table of scores at both ends of every step.
- The whole search gives the plain search's answers, and some large ones print the reports that
  were recorded for them.
