#!/bin/sh
# Puts an input where each file of a run would be saved, and hands it over in each way that a shell
# can. The run has to be refused before it saves anything, and the input has to survive.
set -e

cat > plan.json <<END
{"map": {"west": 0, "south": 0, "cell_meters": 100, "columns": 3, "rows": 2},
 "herds": [{"name": "oryx", "species": "oryx", "head": 10}],
 "seasons": [{"name": "wet", "months": [1, 2, 3, 4, 5, 6]},
             {"name": "dry", "months": [7, 8, 9, 10, 11, 12]}]}
END
cat > fixes.csv <<END
herd,time,x,y
oryx,2024-01-01T00:00:00Z,50,50
oryx,2024-01-01T01:00:00Z,250,150
END

# Each way is the input, its operand, its redirection, and any line that the shell reads first.
ways='plan:named plan:linked fixes:named fixes:linked'
for redirection in '<' '<>'; do
  for input in plan fixes; do
    ways="$ways $input:/dev/stdin:0$redirection $input:/dev/fd/3:3$redirection"
  done

  ways="$ways fixes:-:0$redirection fixes:-:0$redirection:Title"
done

# Runs $command into the folder maps, and hands over the file $1 in the current way.
map() {
  case $operand in
    named) given=$1 ;;
    linked) ln -sf "$1" link && given=link ;;
    *) given=$operand ;;
  esac

  plan=plan.json fixes=fixes.csv
  case $input in plan) plan=$given ;; fixes) fixes=$given ;; esac
  eval '{ [ -z "$title" ] || read -r _; "$PROGRAM" "$command" "$plan" "$fixes" --out maps; }' \
    "${redirection:+$redirection \"\$1\"}" > report
}

for command in map pressure; do
  rm -rf expected
  "$PROGRAM" "$command" plan.json fixes.csv --out expected > report

  for way in $ways; do
    IFS=: read -r input operand redirection title <<END
$way
END
    { [ -z "$title" ] || echo "$title"; cat "$input".*; } > original

    # An input under any other name may share the folder.
    rm -rf maps && mkdir maps && cp original maps/input
    map maps/input
    cmp original maps/input
    diff -r -x input expected maps

    for name in $(ls expected); do
      echo "$way: $name"
      rm -rf maps && mkdir maps && cp original "maps/$name"
      status=0
      map "maps/$name" 2> message || status=$?
      cmp original "maps/$name"
      [ "$status: $(cat message)" = "2: rangemap: $name would replace an input" ]
      [ "$(ls -A maps)" = "$name" ]
    done
  done
done
