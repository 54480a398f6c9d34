#!/bin/sh
# A ± is called a 95% margin. So in each group, about 10 of 200 seeds should miss the figure for a
# million pupils by more than their margin, and 20 would be over three standard errors too many.
set -eu

printf 'topic,prerequisites,half_life_days,taught_on\nFractions,,10,\n' > topics.csv

# Prints adaptive's recall and margin for everyone, and then for the least-access pupils.
recalls() {
  "$PROGRAM" topics.csv --start 2027-01-04 --allowance 20 --price 1 "$@" |
    awk '/^adaptive/ { print $6 + 0, $8, $9 + 0, $11 }'
}

# In both terms, close to a quarter of all pupils are within some number of evenings.
for exam in 2027-01-14 2027-01-18; do
  recalls --exam $exam --pupils 1000000 --seed 0 > figures
  for seed in $(seq 1 200); do recalls --exam $exam --seed "$seed"; done >> figures
  awk '
    function misses(gap, margin) { return gap > margin + 0.001 || -gap > margin + 0.001 }
    NR == 1 { everyone = $1; least = $3; next }
    { of_everyone += misses($1 - everyone, $2); of_least += misses($3 - least, $4) }
    END {
      if (NR == 201 && of_everyone < 20 && of_least < 20) exit 0
      print "of " NR - 1 " seeds, " of_everyone " miss for everyone and " of_least " for least access"
      exit 1
    }
  ' figures
done
