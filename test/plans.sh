#!/bin/sh
# Runs a very long table of plans, most of them tied, and works out its order, its Unbeaten column
# and its recommendation again from the printed figures.
set -eu

printf 'topic,prerequisites,half_life_days,taught_on\nArea,,10,\nRatio,,4,\n' > topics.csv
"$PROGRAM" topics.csv --start 2027-01-04 --exam 2027-01-14 --pupils 120 --price 0.35 --budget 2.5 \
  --allowance "$(seq -s , 0 24)" --remind-after "$(seq -s , 1 12)" \
  --move-on-after "$(seq -s , 1 12)" > out

sed 's/^no texts/none/; s/%//g' out | awk '
  / (yes|no)$/ {
    rows += 1
    if ($5 < last_cost) wrong = "the order at " $0
    last_cost = $5
    figures = $5 " " $6 " " $9
    if (figures in verdict && verdict[figures] != $12) wrong = "a tie at " $0
    verdict[figures] = $12
    if ($5 <= 2.5 && ($9 > least || ($9 == least && $6 > everyone))) {
      least = $9; everyone = $6
      best = "Recommended: " $1 " with --allowance " $2 " --remind-after " $3 " --move-on-after " $4
    }
  }
  /^Recommended/ { recommended = $0 }
  END {
    for (figures in verdict) {
      split(figures, own, " "); expected = "yes"
      for (rival in verdict) {
        split(rival, other, " ")
        if (rival != figures && other[1] <= own[1] && other[2] >= own[2] && other[3] >= own[3])
          expected = "no"
      }
      if (verdict[figures] != expected) wrong = "the Unbeaten column at " figures
    }

    # A move-on wait of n days has n - 1 reminder waits and never, which makes 78 pairs.
    if (rows != 1 + 25 * 78 * 3) wrong = "the number of rows, " rows
    if (recommended != best) wrong = recommended ", and not " best
    if (wrong) { print "wrong: " wrong; exit 1 }
  }
'
