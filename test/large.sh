#!/bin/sh
# Runs a scorecard far larger than a team would fill in: 100 options and 12 criteria.
set -eu

awk 'BEGIN {
  print "[scores]"
  printf "agency"
  for (c = 1; c <= 12; c++) printf ", c%d", c
  print ""
  for (option = 1; option <= 100; option++) {
    printf "agency %d", option
    for (c = 1; c <= 12; c++) {
      seed = (seed * 75 + 74) % 65537
      printf ", %d.%d", seed % 91 / 10 + 1, seed % 10
    }
    print ""
  }
  print "[agreed]"
  for (c = 1; c <= 12; c++) printf "1/24 <= c%d <= 3/25\n", c
}' > card

"$PROGRAM" card > out

# At a corner, six weights are at the top of their range, five are at the bottom, and one is between.
# There are 12! / (6! 5!) ways to choose those.
grep -qx 'The acceptable weights have 5,544 corners' out

# Every option is either a possible winner or ruled out.
test "$(grep -cE '  (wins at|at best ties, at|always trails) ' out)" = 100

# Scales from the scores give each column its own denominator, so the fractions are much longer.
awk 'BEGIN {
  print "[scales]"
  for (c = 1; c <= 12; c++) printf "c%d = from the scores\n", c
}' >> card

"$PROGRAM" card > out

grep -qx 'The acceptable weights have 5,544 corners' out
test "$(grep -cE '  (wins at|at best ties, at|always trails) ' out)" = 100

# Every option has a row of twelve points figures, and none is a fraction or capped.
test "$(grep -cE '^  agency [0-9]+( +~?[0-9.]+){12}$' out)" = 100

# Rounding changes only "Who can win", and keeps each of its rows.
"$PROGRAM" --round card > rounded

sed '/^Who can win/,/^$/d' out > rest
sed '/^Who can win/,/^$/d' rounded | cmp - rest
test "$(grep -cE '  (wins at|at best ties, at|always trails) ' rounded)" = 100
