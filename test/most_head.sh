#!/bin/sh
# The most animals that pressure takes are counted exactly, and one more is refused.
# slow/most_head.sh maps them with every herd's fixes.
set -e
. "$(dirname "$0")/helpers.sh"

expect_too_many() {
  status=0
  "$PROGRAM" pressure plan.json "$@" --out maps > report 2> messages || status=$?
  [ "$status: $(cat messages)" = "2: rangemap: the herds can't have over 292471208677 head in all" ]
  [ ! -e maps ]
}

write_crowded_survey 208678
grep -E '^(herd|last),' fixes.csv > last.csv
expect_too_many fixes.csv
expect_too_many last.csv --fill

# Without their fixes, the large herds are all filled in from the last.
write_crowded_survey 208677
"$PROGRAM" pressure plan.json last.csv --out maps --fill > report 2> messages
[ "$(tail -n 1 maps/all-species.all-year.use.asc)" = $((292471208677 * 365 * 86400)) ]
[ "$(grep -c 'is filled in any' messages)" = 292471 ]
