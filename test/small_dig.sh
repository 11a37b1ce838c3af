#!/bin/sh
# Searches two crowded digs that are no wider than a large house, using the built program.
set -eu

"$PROGRAM" sample --rings 0 --width 15 --holes 400 --seed 8 | "$PROGRAM" search - > report
awk '$1 == 1 { best = $2; exit } END { exit !(best >= 4 && best <= 6) }' report ||
  { echo "the best of the clutter should score about 5"; cat report; exit 1; }

"$PROGRAM" sample --rings 1 --width 15 --holes 300 --seed 66 > site.csv
"$PROGRAM" search site.csv > report
[ "$(grep '^   1 ' report | grep -o R1 | wc -l)" -eq "$(grep -c R1 site.csv)" ] ||
  { echo "the first house should have the planted posts"; cat report; exit 1; }
