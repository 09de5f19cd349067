#!/bin/sh
# The most animals that pressure takes are counted exactly, and one more is refused.
set -e

# Has 292,471 herds of a million with one fix each, and a tracked herd of $1.
run() {
  awk -v head="$1" 'BEGIN {
    print "{\"map\": {\"west\": 0, \"south\": 0, \"cell_meters\": 1000, \"columns\": 1, \"rows\": 1},"
    print "\"seasons\": [{\"name\": \"any\", \"months\": [1, 2, 3, 4, 5, 6, 7, 8, 9, 10, 11, 12]}],"
    print "\"herds\": ["
    print "herd,time,x,y" > "fixes.csv"
    for (n = 0; n < 292471; n++) {
      print "{\"name\": \"" n "\", \"species\": \"gnu\", \"head\": 1000000},"
      print n ",2024-01-01T00:00:00Z,500,500" > "fixes.csv"
    }
    print "{\"name\": \"last\", \"species\": \"gnu\", \"head\": " head "}], \"max_gap_minutes\": 14400}"
    print "last,2024-01-01T00:00:00Z,500,500\nlast,2024-01-08T00:00:00Z,500,500" > "fixes.csv"
  }' > plan.json
  "$PROGRAM" pressure plan.json fixes.csv --out maps > report 2> messages
}

status=0
run 208678 || status=$?
[ "$status: $(cat messages)" = "2: rangemap: the herds can't have over 292471208677 head in all" ]
[ ! -e maps ]

# Without their fixes, the large herds are all filled in from the last.
mv plan.json too_many.json
sed 's/"head": 208678/"head": 208677/' too_many.json > plan.json
grep -E '^(herd|last),' fixes.csv > last.csv
status=0
"$PROGRAM" pressure too_many.json last.csv --out filled --fill > report 2> messages || status=$?
[ "$status: $(cat messages)" = "2: rangemap: the herds can't have over 292471208677 head in all" ]
"$PROGRAM" pressure plan.json last.csv --out filled --fill > report 2> messages
[ "$(tail -n 1 filled/all-species.all-year.use.asc)" = $((292471208677 * 365 * 86400)) ]
[ "$(grep -c 'is filled in any' messages)" = 292471 ]

# slow/pressure.sh sets this. Looking up so many herds' rates takes minutes of processor time.
[ -n "$MAP_THEM" ] || exit 0
run 208677
grep -Eq "^all-species +all-year +$((208677 * 365)).0 +0.0 +$((292471000000 * 365)).0 " report
