#!/bin/sh
# A revision term has 20 topics from one day, and too few texts to reach them all. Naming them A to
# T or T to A has to give the same verdicts, and leads that differ by no more than their margins.
set -eu

# Prints the verdicts for everyone and for the least-access pupils, with the topics named in turn.
verdicts() {
  echo 'topic,prerequisites,half_life_days,taught_on' > topics.csv
  half_life=0
  for name in "$@"; do
    half_life=$((half_life + 3))
    echo "$name,,$half_life," >> topics.csv
  done
  "$PROGRAM" topics.csv --start 2027-01-04 --exam 2027-03-26 --allowance 30 --pupils 5000 > out
  grep ' leads ' out
}

verdicts A B C D E F G H I J K L M N O P Q R S T > forward
verdicts T S R Q P O N M L K J I H G F E D C B A > backward

# Each line is two verdicts, such as "Best: adaptive leads fixed by 1.2 ± 0.1 and boxes by …".
paste forward backward | awk -F '\t' '
  {
    size = split($1, one, " "); split($2, other, " ")
    for (at = 1; at <= size; at++) {
      if (one[at] == "by") {
        gap = one[at + 1] - other[at + 1]; margins = one[at + 3] + other[at + 3] + 0.001
        if (gap > margins || -gap > margins) differs = 1
        at += 3
      } else if (one[at] != other[at]) differs = 1
    }
  }
  END { exit differs || NR != 2 }
' || { echo "renaming the topics changed the verdict:"; cat forward backward; exit 1; }
