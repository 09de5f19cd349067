#!/bin/sh
# Times $PROGRAM's pressure on ten years of 50 herds and on the largest map. Start it in an
# empty folder.
set -e
. "$(dirname "$0")/../test/helpers.sh"

measure() {
  herds=$1 species=$2 years=$3 cell=$4 columns=$5 rows=$6
  listed=$(for n in $(seq "$herds"); do
    echo "{\"name\": \"herd-$n\", \"species\": \"kind-$((n % species))\", \"head\": 1000000}"
  done | paste -s -d ,)
  resized_example "$cell" "$columns" "$rows" "$listed" > plan.json
  "$PROGRAM" simulate plan.json --herds "$herds" --years "$years" > fixes.csv
  env time -f "$herds herds of $species species on $columns by $rows cells: %e s, %M KB" \
    "$PROGRAM" pressure plan.json fixes.csv --out maps > report
  [ "$(wc -l < maps/all-species.all-year.use.asc)" -eq $((rows + 5)) ]
  grep -v '^herd-1,' fixes.csv > fewer.csv
  env time -f "The same with one herd filled in: %e s, %M KB" \
    "$PROGRAM" pressure plan.json fewer.csv --out maps --fill > report
  rm -r maps
}

measure 50 5 10 50 800 600
measure 50 50 10 50 800 600
measure 2 1 1 4 10000 10000
