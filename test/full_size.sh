#!/bin/sh
# Searches a made-up site of 3,000 holes with half a million proposals, using the built program.
set -eu

"$PROGRAM" sample --holes 3000 --rings 5 > site.csv

started=$(date +%s)
"$PROGRAM" search site.csv --proposals 500000 --top 200 > report
[ $(($(date +%s) - started)) -le 10 ] || { echo "the search took over 10 seconds"; exit 1; }
grep -q '^Tried 500,000 circles among 3,000 holes' report

# The same seed gives the same list, on one core too, and another seed gives another.
one_core=
if taskset -c 0 true 2> /dev/null; then one_core="taskset -c 0"; fi
$one_core "$PROGRAM" search - --proposals 500000 --top 200 < site.csv | cmp - report
"$PROGRAM" search site.csv --top 200 --seed 2 > other
[ "$(tail -n +3 other)" != "$(tail -n +3 report)" ] || { echo "the seed was ignored"; exit 1; }

# Works out each house's holes again from the printed numbers, one hole at a time.
awk -F '[, ]+' '
  function millimeters(meters) { sub(/\./, "", meters); return meters + 0 }
  function complain(message) { print message; failed = 1 }

  FILENAME == "site.csv" {
    if (FNR > 1) { x[$1] = millimeters($2); y[$1] = millimeters($3) }
    next
  }
  /^Supporting/ { in_lists = 1 }
  !/^ +[0-9]/ { next }
  !in_lists {
    cx[$2] = millimeters($4); cy[$2] = millimeters($5); radius[$2] = millimeters($6); count[$2] = $7
    next
  }
  {
    rank = $2
    houses++
    split("", listed)
    for (i = 3; i <= NF; i++) listed[$i] = 1
    if (NF - 2 != count[rank]) complain("house " rank " has the wrong count")
    if (radius[rank] < 2500 || radius[rank] > 7500) complain("house " rank " has the wrong size")

    for (id in x) {
      squared = (x[id] - cx[rank]) ^ 2 + (y[id] - cy[rank]) ^ 2
      on_rim = squared >= (radius[rank] - 150) ^ 2 && squared <= (radius[rank] + 150) ^ 2
      if (on_rim != (id in listed)) complain("house " rank " is wrong about " id)
      if (rank <= 5 && on_rim) found[id] = 1
    }
  }
  END {
    if (houses != 200) complain("expected 200 houses, but got " houses)
    for (id in x) if (id ~ /^R/ && !(id in found)) complain("the first five houses miss " id)
    exit failed
  }
' site.csv report
