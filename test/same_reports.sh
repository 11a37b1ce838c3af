#!/bin/sh
# Runs thorough and unusual searches through the built program, and so through its real vector
# instructions. The checksums are of known reports, which tuning must not change.
set -eu

check() {
  "$PROGRAM" sample $2 > site.csv
  "$PROGRAM" search site.csv $3 > report
  [ "$(cksum < report)" = "$1" ] || { echo "the report changed: sample $2, search $3"; exit 1; }
}

check '3026706948 19720' '--holes 20000 --rings 60 --width 250' '--proposals 20000000 --top 100'
check '19104161 18547' '--holes 3000 --rings 12 --width 70' '--proposals 20000000 --top 100'
check '1718295619 50551' '--holes 3000' '--top 5000'
check '1950971020 4140' '--holes 1500 --width 15' '--proposals 30000'
check '1540857357 1094' '--holes 50000 --width 5000' '--proposals 200000 --top 50'
check '1345443040 1745' '--holes 1000' '--max-radius 16 --tolerance 0.38'
check '721103827 1588' '--holes 1000' '--min-radius 10 --max-radius 40 --proposals 50000'
