#!/bin/sh
# Gives $PROGRAM the most animals that pressure takes, with a fix for every herd. Looking up so many
# herds' rates takes minutes of processor time. Start it in an empty folder.
set -e
. "$(dirname "$0")/../test/helpers.sh"

write_crowded_survey 208677
"$PROGRAM" pressure plan.json fixes.csv --out maps > report 2> messages
grep -Eq "^all-species +all-year +$((208677 * 365)).0 +0.0 +$((292471000000 * 365)).0 " report
