#!/bin/sh
# Maps years of hourly fixes on real threads. Every thread count has to give the same bytes,
# and the saved map has to add up to the accepted time as awk works it out.
set -e

plan=$(dirname "$0")/../example/plan.json
"$PROGRAM" simulate "$plan" --herds "${HERDS:-5}" --years "${YEARS:-4}" > fixes.csv

for threads in 1 2 3 8; do
  STET_CORES=8 "$PROGRAM" map "$plan" fixes.csv --out "$threads" --threads "$threads" > report
  mv report "$threads/"
  diff -r 1 "$threads"
done

# The plan allows 12 hours and 15 km/h.
expected=$(awk -F '[,TZ:]' '
  NR > 1 {
    split($2, date, "-")
    year = date[1] - (date[2] < 3)
    day = 365 * year + int(year / 4) + int((153 * ((date[2] + 9) % 12) + 2) / 5) + date[3]
    now = day * 86400 + $3 * 3600 + $4 * 60 + $5
    if ($1 == herd) {
      gap = now - before
      meters = sqrt(($7 - x) ^ 2 + ($8 - y) ^ 2)
      if (gap <= 43200 && meters * 3600 <= 15000 * gap) accepted += gap; else excluded++
    }
    herd = $1; before = now; x = $7; y = $8
  }
  END { printf "%.0f seconds, %d excluded", accepted, excluded }' fixes.csv)

on_map=$(awk 'NR > 5 { for (i = 1; i <= NF; i++) sum += $i } END { printf "%.0f", sum }' \
  1/all-year.seconds.asc)
off_map=$(awk '$1 == "all-year" { print $3 }' 1/report | tr -d ,)
actual="$((on_map + off_map)) seconds, $(grep -c ',too_' 1/excluded.csv) excluded"

echo "expected $expected, and found $actual"
[ "$off_map" -gt 0 ]
[ "$actual" = "$expected" ]
