#!/bin/sh
# Lines that change nothing have to cost next to no time.
set -eu

# Prints a scorecard with this many criteria, up to the heading of its preferences.
acme_and_bolt() {
  printf '[scores]\nagency,%s\n' "$(seq -s, -f 'c%g' "$1")"
  printf 'Acme,%s\nBolt,%s\n[agreed]\n' "$(seq -s, "$1")" "$(yes 8 | head -n "$1" | paste -sd,)"
}

# Prints a line for each of this many criteria, with its name in place of every @.
for_each_criterion() {
  for c in $(seq "$1"); do echo "$2" | sed "s/@/c$c/g"; done
}

# Runs the scorecard in the file card, and sets a generous limit for others that say the same.
run_plain() {
  start=$(date +%s)
  "$PROGRAM" card > plain
  limit=$((2 * ($(date +%s) - start) + 5))
}

# Adds the lines on standard input to the scorecard.
expect_same_report() {
  cat card - > padded
  timeout "$limit" "$PROGRAM" padded > out || { echo "$1: no report in $limit seconds"; exit 1; }
  cmp plain out
}

{ acme_and_bolt 14; for_each_criterion 14 '3% <= @ <= 12%'; } > card
run_plain
grep -qx 'The acceptable weights have 24,024 corners' plain
for_each_criterion 14 '3% <= @ <= 12%' | expect_same_report 'a list pasted twice'

{ acme_and_bolt 15; for_each_criterion 15 '3% <= @ <= 11%'; } > card
run_plain
echo "$(seq -s ' + ' -f 'c%g' 15) = 100%" | expect_same_report 'weights that add up to 100%'
