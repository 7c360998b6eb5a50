#!/bin/sh
# Runs large samples through the built program, and checks that the simulation keeps to the plan.
# It takes about twenty seconds on an optimized build, and minutes on a development one.
set -eu

# Prints $1 messages, each with $2 rows of $3 characters.
messages() {
  awk -v count="$1" -v rows="$2" -v columns="$3" 'BEGIN {
    characters = "EEETTAAOINSHRDLUCMFWYPVBGKJQXZ 0123456789:-"
    state = 1
    for (message = 0; message < count; message++) {
      for (row = 0; row < rows; row++) {
        for (column = 0; column < columns; column++) {
          state = state * 16807 % 2147483647
          printf "%s", substr(characters, 1 + state % length(characters), 1)
        }
        print ""
      }
      print "---"
    }
  }'
}

# Simulates the file `sample` with these options and no slips, and expects the $planned time.
expect_planned_time() {
  "$PROGRAM" run sample --slip-rate 0 "$@" > report
  summary=$(tail -n 1 report)
  if [ "$summary" != "$planned s in all, and 0 messages with a wrong card" ]; then
    echo "run $*: planned $planned s, but got: $summary"
    exit 1
  fi
}

check_sample() {
  motors=$1
  "$PROGRAM" plan sample --motors "$motors" > plan
  original=$(awk '$1 == "original" { print $2 }' plan)
  planned=$(awk '$1 == "chosen" { print $2 }' plan)
  cards=$(awk '$1 == "chosen" { print $5 }' plan | tr -d "'")
  awk "BEGIN { exit !($planned < $original) }" || { echo "no gain: $(cat plan)"; exit 1; }

  expect_planned_time --motors "$motors"
  # A drum that's built from the printed order is just as fast.
  expect_planned_time --motors "$motors" --drum="$cards" --keep-order
}

check_layout() {
  motors=$1
  layout=$2
  "$PROGRAM" plan sample --motors "$motors" --layout="$layout" > plan
  original=$(awk '/^original/ { print $2 }' plan)
  planned=$(awk '/^chosen/ { print $2 }' plan)
  kinds=$(awk '/^kind/ { kind = substr($2, 1, 1) } /^  chosen/ { print "--kind=" kind "=" $2 }' plan)
  awk "BEGIN { exit !($planned < $original) }" || { echo "no gain: $(cat plan)"; exit 1; }

  expect_planned_time --motors "$motors" --layout="$layout"
  # The shell reads each kind's printed order back, as it would if it were pasted.
  eval "expect_planned_time --motors $motors --layout=$layout --keep-order" $kinds
}

check_careful() {
  "$PROGRAM" plan sample --careful "$@" > plan
  original=$(awk '/^original/ { print $2 }' plan)
  planned=$(awk '/^chosen/ { print $2 }' plan)
  original_risk=$(awk '/^original/ { print $5 }' plan | tr -d ,)
  risk=$(awk '/^chosen/ { print $5 }' plan | tr -d ,)
  [ "$risk" -lt "$original_risk" ] || { echo "no gain: $(cat plan)"; exit 1; }
  awk "BEGIN { exit !($planned <= $original) }" || { echo "slower: $(cat plan)"; exit 1; }

  expect_planned_time --careful "$@"
}

messages 5000 10 32 > sample
check_sample 24
check_careful --motors 24

# Kind g is past the end of every line, so it has only the blank.
check_layout 24 ttttttttttttttttttttttttttttttttg/aaaaaaaaaaaaaaaabbbbbbbbbbbbbbbbg

# A million drums share a few motors.
messages 2 1000 1000 > sample
check_sample 16
stripes=$(awk 'BEGIN { for (pair = 0; pair < 500; pair++) printf "ab" }')
check_layout 16 "$stripes"
check_careful --motors 16 --layout="$stripes"
