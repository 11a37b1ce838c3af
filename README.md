# Roundhouses from post holes

`roundhouses` searches an excavation's post holes for rings, and ranks the likeliest roundhouses.

## Running it
Build it, make up a site of 3,000 holes with five planted rings, and search that:

    stet build -o tmp/roundhouses
    tmp/roundhouses sample > tmp/site.csv
    tmp/roundhouses search tmp/site.csv --min-radius 2.5 --max-radius 7.5 --top 6

The search takes about 0.01 s on four cores, and prints:

    Tried 500,000 circles among 3,000 holes, with seed 1.
    Radius 2.500 to 7.500 m, tolerance 0.150 m.

    rank  score  center x  center y  radius  holes  misfit
       1   23.3    80.341    61.200   6.995     25   0.046
       2   15.2    77.816    85.246   5.811     19   0.049
       3   15.1    16.673    15.757   5.372     21   0.051
       4   12.9    93.980    48.293   5.008     18   0.053
       5   11.9   114.984   135.000   4.925     16   0.040
       6    5.2    43.062   122.897   6.670     11   0.063

    Supporting holes, clockwise from north:
       1  R3.5, R3.6, R3.7, R3.8, R3.9, R3.10, R3.11, R3.12, R3.13, R3.14, …

Your own site is a CSV file, or `-` for standard input, with the columns `x` (east) and `y` (north)
in meters, and perhaps `id`. Other columns are ignored. National grid coordinates are fine.

| Option | Default | |
|-|-|-|
| `--min-radius`, `--max-radius` | 2.5, 7.5 | the range of house sizes, in meters, up to 40 |
| `--tolerance` | 0.15 | how far a hole may be from the rim, up to 5 and below the smallest radius |
| `--min-holes` | 6 | the fewest holes that make a house |
| `--proposals` | 500000 | how many circles to try |
| `--top` | 10 | how many houses to list |
| `--seed` | 1 | the same seed gives the same list |

## Reading the list
The **score** says how hard a ring is to explain as chance: at 6, about one circle in a million
would do as well. It rewards holes that are close to the rim and spread all around it, and allows
for how crowded the ground is. The **misfit** is the holes' typical distance from the rim, in meters.

Among so many circles, some score well by luck. On 40 made-up sites like the one above, but with no
rings, the best scored from 4.3 to 6.1. So house 6 is clutter, and a small house on crowded ground
can rank below such circles. The search is random, and can miss a ring: if another seed gives
different leading houses, raise `--proposals`.

## How it works
Each hole anchors a share of the proposals, which are circles through it and two random neighbors.
The holes on each rim are counted. A circle whose count stands out is refitted to its holes by least
squares, scored (src/rating.stet), and merged with its near duplicates (src/house.stet). Positions
and circles are whole millimeters, so the rim test is exact, and the circle that's printed is the
one that was tested. src/plain.tests is that search, written as simply as it can be.

The program gives the same answers with far less work:
- The site is cut into plots, which the cores share (src/plots.stet). A plot's proposals go through
  each step in **batches**, sixteen to a vector (src/batches.stet).
- Circles are drawn and refitted in 32-bit floats, with a bound on the error. One that could round
  to another millimeter is done again by the plain code (src/triples.stet, src/moments.stet).
- An atlas narrows each rim down to a few dozen holes, which are tested sixteen at a time
  (src/atlas.stet).
- A refitted circle gets a quick ceiling on its score (src/ceiling.stet), and is only rated if that
  could put it in the list (src/leads.stet).

A plot is searched **one by one** instead (src/proposal.stet, src/patch.stet) if the largest radius
and the tolerance add up to over 16.382 m, if it has under 100 proposals, or at the edge of the map.

## Speed
These are for `--proposals 20000000 --top 100`, on four cores with AVX-512:

| Site | Time | Memory |
|-|-|-|
| `sample --holes 20000 --rings 60 --width 250` | 0.11 s | 11 MB |
| `sample --holes 3000 --rings 12 --width 70` | 0.14 s | 14 MB |

Without AVX-512 they take half as long again. Searching one by one is many times slower.

## What's proved, and what's tested
Proved, for every input:
- Each hole of a house that the search returns is within the chosen tolerance of that house's rim,
  in whole millimeters. Reading the positions and printing the house are only tested.

Proved only for a plot that's searched one by one, which is not the usual case:
- The vector code's count equals a hole-by-hole count of the holes that it's given, in exact
  arithmetic. Gathering those holes from the site is only tested.
- A circle that's drawn through three holes, or refitted, is within the range of sizes.

Checked as the program runs: each counted rim lies wholly inside the area whose holes were gathered.

Only tested:
- Each proposal's count, and each house's list of holes, matches a plain scan of the whole site.
- The list has only circles within the range of sizes.
- Batches draw and refit the same circles as the plain code, and no score is above its ceiling.
- The whole search gives the plain search's answers, and some large ones print what they did before
  the program was tuned.
- The same seed gives the same list, on one core or several.
- The scores, the order of the list and the merging of near duplicates.
- Planted rings come first, within seconds, among 3,000 holes with half a million proposals.
