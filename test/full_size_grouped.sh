#!/bin/sh
# Searches a crowded site of 3,000 holes by phase and depth, using the built program.
set -eu

# The holes are in four phases, with depths to the centimeter. A ring's posts share a phase and are
# within 10 cm of each other in depth. About a tenth of the cells are unrecorded.
"$PROGRAM" sample --holes 3000 --rings 5 --width 70 | awk -F , '
  function below(n) { state = (state * 16807) % 2147483647; return state % n }

  NR == 1 { state = 1; print $0 ",phase,depth"; next }
  {
    ring = $1 ~ /^R/ ? substr($1, 2, 1) : 0
    phase = "p" (ring ? ring % 4 : below(4))
    depth = sprintf("0.%02d", ring ? 10 * ring + below(11) : 10 + below(71))
    if (below(10) == 0) phase = "?"
    if (below(10) == 0) depth = "-"
    print $0 "," phase "," depth
  }
' > site.csv

options='--same phase --alike depth --spread 0.1 --top 200'
started=$(date +%s)
"$PROGRAM" search site.csv $options > report
[ $(($(date +%s) - started)) -le 10 ] || { echo "the search took over 10 seconds"; exit 1; }

one_core=
if taskset -c 0 true 2> /dev/null; then one_core="taskset -c 0"; fi
$one_core "$PROGRAM" search site.csv $options | cmp - report

# Works out each house's two lists again from the printed numbers, one hole at a time.
awk -F '[, ]+' '
  function thousandths(number) { return sprintf("%.0f", number * 1000) + 0 }
  function complain(message) { print "house " rank " " message; failed = 1 }

  FILENAME == "site.csv" {
    if (FNR == 1) next
    x[$1] = thousandths($2); y[$1] = thousandths($3)
    if ($4 != "?") phase[$1] = $4
    if ($5 != "-") depth[$1] = thousandths($5)
    next
  }
  /^Supporting/ { section = "own" }
  /^Other/ { section = "other" }
  !/^ +[0-9]/ { next }
  !section {
    houses++
    cx[$2] = thousandths($4); cy[$2] = thousandths($5); radius[$2] = thousandths($6)
    count[$2] = $7; text[$2] = $9
    if ($10 != "-") { least[$2] = thousandths($10); greatest[$2] = thousandths($12) }
    next
  }
  { for (i = 3; i <= NF; i++) listed[$2, $i] = listed[$2, $i] section }
  END {
    for (rank = 1; rank <= houses; rank++) {
      own = 0; has_text = 0; low = 1000; high = 0
      for (id in x) {
        squared = (x[id] - cx[rank]) ^ 2 + (y[id] - cy[rank]) ^ 2
        on_rim = squared >= (radius[rank] - 150) ^ 2 && squared <= (radius[rank] + 150) ^ 2
        fits = (!(id in phase) || phase[id] == text[rank]) && (!(id in depth) ||
          ((rank in least) && depth[id] >= least[rank] && depth[id] <= least[rank] + 100))
        got = ((rank, id) in listed) ? listed[rank, id] : ""
        if (got != (on_rim ? (fits ? "own" : "other") : "")) complain("is wrong about " id)
        if (got != "own") continue

        own++
        if (rank <= 5) found[id] = 1
        if (id in phase) has_text = 1
        if ((id in depth) && depth[id] < low) low = depth[id]
        if ((id in depth) && depth[id] > high) high = depth[id]
      }

      if (own != count[rank]) complain("has the wrong count")
      if (has_text != (text[rank] != "-")) complain("has the wrong phase")
      if ((rank in least) && (low != least[rank] || high != greatest[rank])) complain("has the wrong depths")
    }

    if (houses != 200) { print "expected 200 houses, but got " houses; failed = 1 }
    for (id in x) if (id ~ /^R/ && !(id in found)) { print "the first five miss " id; failed = 1 }
    exit failed
  }
' site.csv report
