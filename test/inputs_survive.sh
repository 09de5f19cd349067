#!/bin/sh
# Puts an input where each file of a run would be saved, and hands it over in each way that a shell
# can. The run has to be refused before it saves anything, and the input has to survive.
set -e

cat > plan.json <<END
{"map": {"west": 0, "south": 0, "cell_meters": 100, "columns": 3, "rows": 2},
 "herds": [{"name": "oryx", "species": "oryx", "head": 10}],
 "seasons": [{"name": "wet", "months": [1, 2, 3, 4, 5, 6]},
             {"name": "dry", "months": [7, 8, 9, 10, 11, 12]}]}
END
cat > fixes.csv <<END
herd,time,x,y
oryx,2024-01-01T00:00:00Z,50,50
oryx,2024-01-01T01:00:00Z,250,150
END

# run_given FILE COMMAND INPUT OPERAND [REDIRECTION [TITLE]]
# Runs COMMAND into the folder maps, with FILE as its INPUT, which is the plan or the fixes. OPERAND
# stands for the file on the command line, or is "named" or "linked". With a TITLE, the shell reads
# the file's first line before the program starts.
run_given() (
  file=$1 command=$2 input=$3 operand=$4 redirection=$5 title=$6
  case $operand in
    named) operand=$file ;;
    linked) ln -sf "$file" link && operand=link ;;
  esac

  plan=plan.json fixes=fixes.csv
  case $input in plan) plan=$operand ;; fixes) fixes=$operand ;; esac
  [ -z "$redirection" ] || eval "exec $redirection\"\$file\""
  [ -z "$title" ] || read -r _
  "$PROGRAM" "$command" "$plan" "$fixes" --out maps > report
)

# check COMMAND INPUT OPERAND [REDIRECTION [TITLE]]
# Tries one way of handing over an input, under the name of each file that COMMAND saves.
check() (
  expected=expected-$1 input=$2 title=$5
  { [ -z "$title" ] || echo "$title"; cat "$input".*; } > original

  # An input under any other name may share the folder.
  rm -rf maps && mkdir maps && cp original maps/input
  run_given maps/input "$@"
  cmp original maps/input
  diff -r -x input "$expected" maps

  for name in $(ls "$expected"); do
    echo "$*: $name"
    rm -rf maps && mkdir maps && cp original "maps/$name"
    status=0
    run_given "maps/$name" "$@" 2> message || status=$?
    cmp original "maps/$name"
    [ "$status: $(cat message)" = "2: rangemap: $name would replace an input" ]
    [ "$(ls -A maps)" = "$name" ]
  done
)

for command in map pressure; do
  "$PROGRAM" "$command" plan.json fixes.csv --out "expected-$command" > report

  for input in plan fixes; do
    check "$command" "$input" named
    check "$command" "$input" linked
  done

  for arrow in '<' '<>'; do
    for input in plan fixes; do
      check "$command" "$input" /dev/stdin "0$arrow"
      check "$command" "$input" /dev/fd/3 "3$arrow"
    done

    check "$command" fixes - "0$arrow"
    check "$command" fixes - "0$arrow" Title
  done
done
