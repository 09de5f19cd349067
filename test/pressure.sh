#!/bin/sh
# Runs README.md's example of pressure on real threads. Every thread count has to give the same
# bytes, each species' use has to add up, and a species mustn't depend on the others.
set -e
. "$(dirname "$0")/helpers.sh"

plan=$project/example/species.json
"$PROGRAM" simulate "$plan" --herds 4 --years 2 > fixes.csv
same_on_any_threads maps pressure "$plan" fixes.csv

# The grid is exact, but the use off the map is printed to the nearest 8,640 animal-seconds.
check_total() {
  folder=$1 species=$2 season=$3 head=$4 days=$5
  elsewhere=$(awk -v row="$species $season" \
    '$1 " " $2 == row { printf "%.0f", ($4 + $5) * 86400 }' "$folder/report")
  on_map=$(sum_grid "$folder/$species.$season.use.asc")
  expected=$(((head * days * 86400 - on_map + 4320) / 8640 * 8640))
  echo "$species, $season: expected $expected elsewhere, and found $elsewhere"
  [ "$on_map" -gt 0 ]
  [ "$elsewhere" = "$expected" ]
}

check_total maps zebra short-dry 1150 59
check_total maps oryx long-dry 10 122
check_total maps eland all-year 60 365
check_total maps all-species long-rains 1220 92
check_total maps all-species all-year 1220 365

# The oryx and the eland get the same files without the zebra.
grep -v zebra "$plan" > fewer.json
grep -v '^herd-[12],' fixes.csv | "$PROGRAM" pressure fewer.json - --out fewer > report
for file in maps/oryx.* maps/eland.*; do cmp "$file" "fewer/${file#maps/}"; done
kept=',(oryx|eland),'
[ "$(grep -E "$kept" maps/pressure.csv)" = "$(grep -E "$kept" fewer/pressure.csv)" ]

# With nothing untracked, --fill changes nothing.
"$PROGRAM" pressure "$plan" fixes.csv --out same --fill > report
mv report same/
diff -r maps same

# Without its collar, the second herd of zebra is filled in, and no cell loses any use by that.
grep -v '^herd-2,' fixes.csv > three.csv
"$PROGRAM" pressure "$plan" three.csv --out unfilled > report
same_on_any_threads filled pressure "$plan" three.csv --fill
[ "$(awk '$1 ~ /^(zebra|all-species)$/ { print $5 }' filled/report | sort -u)" = 0.0 ]
check_total filled zebra short-dry 1150 59
check_total filled all-species all-year 1220 365
for file in unfilled/*.use.asc; do
  paste "$file" "filled/${file#unfilled/}" |
    awk 'NR > 5 { for (i = 1; i <= NF / 2; i++) if ($(i + NF / 2) < $i) exit 1 }'
done

# The species make no difference to map.
"$PROGRAM" map "$plan" fixes.csv --out with > report
"$PROGRAM" map "$project/example/plan.json" fixes.csv --out without | cmp - report
diff -r with without
