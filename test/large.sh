#!/bin/sh
# Runs large samples through the built program, and checks that the simulation keeps to the plan.
# It takes about twenty seconds on an optimized build, and minutes on a development one.
set -eu

# Prints $1 messages, each with $2 rows of $3 characters.
messages() {
  awk -v count="$1" -v rows="$2" -v columns="$3" 'BEGIN {
    characters = "EEETTAAOINSHRDLUCMFWYPVBGKJQXZ 0123456789:-"
    state = 1
    for (message = 0; message < count; message++) {
      for (row = 0; row < rows; row++) {
        for (column = 0; column < columns; column++) {
          state = state * 16807 % 2147483647
          printf "%s", substr(characters, 1 + state % length(characters), 1)
        }
        print ""
      }
      print "---"
    }
  }'
}

# Simulates the file `sample` with these options and no slips, and expects the $planned time.
expect_planned_time() {
  "$PROGRAM" run sample --slip-rate 0 "$@" > report
  summary=$(tail -n 1 report)
  if [ "$summary" != "$planned s in all, and 0 messages with a wrong card" ]; then
    echo "run $*: planned $planned s, but got: $summary"
    exit 1
  fi
}

# Prints field $2 of the plan's row $1, without its commas.
figure() {
  awk "/^$1/ { print \$$2 }" plan | tr -d ,
}

# Expects the comparison $1 to be true, or else prints the complaint $2.
expect_true() {
  awk "BEGIN { exit !($1) }" || { echo "$2: $(cat plan)"; exit 1; }
}

# Prints the options that give the drums the plan's chosen orders.
chosen_cards() {
  awk '
    /cards after the blank/ { has_cards = 1 }
    /^chosen/ && has_cards { print "--drum=" $NF }
    /^kind/ { kind = substr($2, 1, 1) }
    /^  chosen/ { print "--kind=" kind "=" $2 }
  ' plan
}

# Plans the file `sample` with these options, expects a gain, and simulates what was chosen.
check_plan() {
  "$PROGRAM" plan sample "$@" > plan
  original=$(figure original 2)
  planned=$(figure chosen 2)
  case "$*" in
    *--careful*)
      expect_true "$(figure chosen 5) < $(figure original 5)" "no less risk"
      expect_true "$planned <= $original" "slower"
      ;;
    *) expect_true "$planned < $original" "no faster" ;;
  esac

  expect_planned_time "$@"
  # Drums that are built from the printed orders are just as fast. The shell reads those back, as it
  # would if they were pasted.
  eval 'expect_planned_time "$@" --keep-order' $(chosen_cards)
}

messages 5000 10 32 > sample
check_plan --motors 24
check_plan --motors 24 --careful

# Kind g is past the end of every line, so it has only the blank.
check_plan --motors 24 --layout=ttttttttttttttttttttttttttttttttg/aaaaaaaaaaaaaaaabbbbbbbbbbbbbbbbg

# A million drums share a few motors.
messages 2 1000 1000 > sample
check_plan --motors 16
stripes=$(awk 'BEGIN { for (pair = 0; pair < 500; pair++) printf "ab" }')
check_plan --motors 16 --layout="$stripes"
check_plan --motors 16 --layout="$stripes" --careful
