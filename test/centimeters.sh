#!/bin/sh
# Works out a full-size report in centimeters from the one in millimeters, testing every hole of the
# site, and compares it with the built program's.
set -eu

"$PROGRAM" sample --holes 3000 --width 70 | awk '
  NR == 1 { print $0 ",phase,depth"; next }
  { print $0 ",p" NR % 2 ",0." 200 + NR * 37 % 150 }
' > site.csv

check() {
  "$PROGRAM" search site.csv --top 200 "$@" > exact
  "$PROGRAM" search site.csv --top 200 "$@" --centimeters > report
  awk '
    function millimeters(meters) { sub(/\./, "", meters); return meters + 0 }
    function rounded(n) { return n < -4 ? -rounded(-n) : n + 5 - (n + 5) % 10 }
    function on_rim(id, cx, cy, r,    squared) {
      squared = (x[id] - cx) ^ 2 + (y[id] - cy) ^ 2
      return squared >= (r - 150) ^ 2 && squared <= (r + 150) ^ 2
    }

    FILENAME == "site.csv" {
      split($0, cell, ",")
      if (FNR > 1) { x[cell[1]] = millimeters(cell[2]); y[cell[1]] = millimeters(cell[3]) }
      next
    }
    /^Supporting/ { in_lists = 1; print notes }
    !in_lists && /^ +[0-9]/ {
      for (i = 3; i <= 5; i++) { mm[i] = millimeters($i); cm[i] = rounded(mm[i]) }
      moved = 0
      for (id in x) moved += on_rim(id, mm[3], mm[4], mm[5]) != on_rim(id, cm[3], cm[4], cm[5])
      if (moved) {
        notes = notes "House " $1 " isn\047t rounded, since that would change the holes on its rim"
        notes = notes " or put its radius out of range.\n"
      } else {
        for (i = 3; i <= 5; i++) $i = sprintf("%.2f", cm[i] / 1000)
        any_rounded = 1
      }
    }
    { print }
    END { if (!notes || !any_rounded) print "this site should have houses of both sorts" }
  ' site.csv exact > expected
  diff -w expected report
}

check
check --same phase --alike depth --spread 0.1
