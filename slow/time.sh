#!/bin/sh
# Times $PROGRAM on ten years of 50 herds, in order of time, in cells of 50 m. Start it in an empty
# folder. If $OLD names another build, the two have to write the same bytes.
set -e
. "$(dirname "$0")/../test/helpers.sh"

resized_example 50 800 600 > plan.json

for minutes in 60 240; do
  "$PROGRAM" simulate plan.json --herds 50 --years 10 --every-minutes "$minutes" > by-herd.csv
  { head -n 1 by-herd.csv; tail -n +2 by-herd.csv | LC_ALL=C sort -s -t , -k 2,2; } > fixes.csv
  env time -f "a fix every $minutes minutes: %e s, %M KB" \
    "$PROGRAM" map plan.json fixes.csv --out new > report

  if [ -n "$OLD" ]; then
    "$OLD" map plan.json fixes.csv --out old | diff - report
    diff -r old new
  fi
done
