#!/bin/sh
# Maps years of hourly fixes on real threads. Every thread count has to give the same bytes,
# and the saved map has to add up to the accepted time as awk works it out.
#
# Usage: threads.sh [HERDS YEARS]
set -e
. "$(dirname "$0")/helpers.sh"

herds=${1:-5} years=${2:-4}
plan=$project/example/plan.json
"$PROGRAM" simulate "$plan" --herds "$herds" --years "$years" > fixes.csv
same_on_any_threads maps map "$plan" fixes.csv

# The plan allows 12 hours and 15 km/h.
expected=$(awk -F '[,TZ:]' '
  NR > 1 {
    split($2, date, "-")
    year = date[1] - (date[2] < 3)
    day = 365 * year + int(year / 4) + int((153 * ((date[2] + 9) % 12) + 2) / 5) + date[3]
    now = day * 86400 + $3 * 3600 + $4 * 60 + $5
    if ($1 == herd) {
      gap = now - before
      meters = sqrt(($7 - x) ^ 2 + ($8 - y) ^ 2)
      if (gap <= 43200 && meters * 3600 <= 15000 * gap) accepted += gap; else excluded++
    }
    herd = $1; before = now; x = $7; y = $8
  }
  END { printf "%.0f seconds, %d excluded", accepted, excluded }' fixes.csv)

on_map=$(sum_grid maps/all-year.seconds.asc)
off_map=$(year_off_map maps/report)
actual="$((on_map + off_map)) seconds, $(grep -c ',too_' maps/excluded.csv) excluded"

echo "expected $expected, and found $actual"
[ "$off_map" -gt 0 ]
[ "$actual" = "$expected" ]
