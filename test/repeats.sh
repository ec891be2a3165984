#!/bin/sh
# Lines that change nothing have to cost next to no time.
set -eu

# Prints a scorecard with this many criteria, up to the heading of its preferences.
acme_and_bolt() {
  printf '[scores]\nagency,%s\n' "$(seq -s, -f 'c%g' "$1")"
  printf 'Acme,%s\nBolt,%s\n[agreed]\n' "$(seq -s, "$1")" "$(yes 8 | head -n "$1" | paste -sd,)"
}

# Prints a line for each of this many criteria, with its name in place of every @.
for_each_criterion() {
  for c in $(seq "$1"); do echo "$2" | sed "s/@/c$c/g"; done
}

# Runs the scorecard in the file card, and sets a generous limit for others that say the same.
run_plain() {
  start=$(date +%s)
  "$PROGRAM" card > plain
  limit=$((2 * ($(date +%s) - start) + 5))
}

# Adds the lines on standard input to the scorecard.
run_padded() {
  cat card - > padded
  timeout "$limit" "$PROGRAM" padded > out || { echo "$1: no report in $limit seconds"; exit 1; }
}

expect_same_report() {
  run_padded "$1"
  cmp plain out
}

{ acme_and_bolt 14; for_each_criterion 14 '3% <= @ <= 12%'; } > card
run_plain
grep -qx 'The acceptable weights have 24,024 corners' plain
for_each_criterion 14 '3% <= @ <= 12%' | expect_same_report 'a list pasted twice'

{ acme_and_bolt 15; for_each_criterion 15 '3% <= @ <= 11%'; } > card
run_plain
echo "$(seq -s ' + ' -f 'c%g' 15) = 100%" | expect_same_report 'weights that add up to 100%'

# Prints lines that add nothing to a range from $2% to $3% on each of $1 criteria: the same ranges in
# the same words and in others, lines that every weighting meets, and lines that the ranges imply.
nothing_new() {
  for times in 2 3 4 5 6; do
    for_each_criterion "$1" "$2% <= @ <= $3%"
    for_each_criterion "$1" "$times * @ >= $((times * $2))%"
    for_each_criterion "$1" "1 - @ >= $((100 - $3))/100"
    for_each_criterion "$1" "0 <= $times * @ + c1"
    for_each_criterion "$1" '@ = @'
  done

  for_each_criterion "$1" "@ + c1 >= $((2 * $2))%"
}

# The time goes on the corners.
{ acme_and_bolt 13; for_each_criterion 13 '3% <= @ <= 13%'; } > card
run_plain
nothing_new 13 3 13 | expect_same_report 'many corners'

# The time goes on who beats whom. Other weights may be shown where several are equally good, so this
# compares just that part.
{
  acme_and_bolt 8 | head -n 2
  awk 'BEGIN {
    for (option = 1; option <= 150; option++) {
      printf "agency %d", option
      for (c = 1; c <= 8; c++) printf ",%d", (seed = (seed * 75 + 74) % 65537) % 100
      print ""
    }
  }'
  echo '[agreed]'
  for_each_criterion 8 '5% <= @ <= 20%'
} > card
run_plain
nothing_new 8 5 20 | run_padded 'many options'
sed -n '/^Who always beats whom/,$p' plain > expected
sed -n '/^Who always beats whom/,$p' out | cmp - expected

# The time goes on the contradictions, and each copy of the list has its own.
acme_and_bolt 14 > card
for copy in $(seq 40); do for_each_criterion 14 '3% <= @ <= 7%'; done >> card
code=0
timeout 10 "$PROGRAM" card > out || code=$?
test "$code" = 1 || { echo "many contradictions: exit code $code"; exit 1; }
test "$(grep -c '^  line ' out)" = 560
