#!/bin/sh
# Runs $PROGRAM on 500 herd-years, on many long legs, and on the largest map. Start it in an empty
# folder.
set -e

project=$(dirname "$0")/..
HERDS=50 YEARS=10 sh "$project/test/threads.sh"
FIXES=20000 sh "$project/test/odd_surveys.sh"

sed 's/"cell_meters": 100, .*}/"cell_meters": 4, "columns": 10000, "rows": 10000}/' \
  "$project/example/plan.json" > plan.json
"$PROGRAM" simulate plan.json --herds 2 --years 1 | "$PROGRAM" map plan.json - --out largest > report
[ "$(wc -l < largest/all-year.seconds.asc)" -eq 10005 ]
[ "$(awk '/^all herds/ { print $7 }' report)" = "$(awk '/^all-year/ { print $4 }' report)" ]
rm -r largest
