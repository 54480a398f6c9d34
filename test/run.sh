#!/bin/sh
# Tests the output and exit codes of the built program, $PROGRAM. It runs in an empty folder.
set -eu

# Runs a command, saves what it prints in the files out and err, and checks its exit code.
expect_exit() {
  expected_code=$1
  shift
  code=0
  "$@" > out 2> err || code=$?
  if [ "$code" != "$expected_code" ]; then
    echo "$*: expected exit code $expected_code, but got $code: $(cat err)"
    exit 1
  fi
}

expect_text() {
  grep -qF -- "$2" "$1" || { echo "expected '$2' in $1, but got: $(cat "$1")"; exit 1; }
}

usual='--start 2027-01-04 --exam 2027-03-26 --allowance 120'
printf 'topic,prerequisites,half_life_days,taught_on\nArea,,10,\n' > topics.csv
expect_exit 0 "$PROGRAM" topics.csv $usual
expect_text out '1 topic, 81 days'

# A large service: 40 topics in a chain, and 20,000 pupils. In both groups, every schedule has to
# beat sending nothing, and keep to the allowance.
echo 'topic,prerequisites,half_life_days,taught_on' > many.csv
echo 'T1,,20,' >> many.csv
for n in $(seq 2 40); do echo "T$n,T$((n - 1)),$((5 + n % 20))," >> many.csv; done
expect_exit 0 "$PROGRAM" many.csv $usual --pupils 20000
expect_text out 'Everyone: 20,000 pupils'
awk '
  /^no texts/ { alone = $3 + 0 }
  /^(fixed|boxes|adaptive) / && $2 + 0 > alone && $6 <= 120 { good += 1 }
  END { exit good != 6 }
' out || { echo "a schedule did no good, or overspent: $(cat out)"; exit 1; }

# The report doesn't depend on how the threads happen to run.
mv out first
expect_exit 0 "$PROGRAM" many.csv $usual --pupils 20000
diff first out

# Everyone gets all 40 recaps, or as many as the allowance has room for, however late the lessons.
sed '12,$s/$/2027-03-24/' many.csv > late.csv
for run in many,120 many,25 late,60 late,25; do
  allowance=${run#*,}
  expect_exit 0 "$PROGRAM" "${run%,*}.csv" --start 2027-01-04 --exam 2027-03-26 --pupils 20000 \
    --allowance $allowance --recaps
  awk -v allowance=$allowance '
    /^(fixed|boxes|adaptive) / && $6 == (allowance < 40 ? allowance : 40) && $7 <= allowance {
      good += 1
    }
    END { exit good != 6 }
  ' out || { echo "a recap was lost, or overspent: $(cat out)"; exit 1; }
done

largest=9223372036854775807
expect_exit 0 "$PROGRAM" topics.csv --start 2027-01-04 --exam 2127-01-04 --pupils 2 \
  --allowance $largest --choices $largest --remind-after $largest --forgetting $largest \
  --seed $largest
if grep -qE 'NaN|Infinity' out; then echo "a figure isn't a number: $(cat out)"; exit 1; fi

expect_exit 2 "$PROGRAM" missing.csv $usual
expect_text err 'no such file or folder'

if [ -w /dev/full ]; then
  expect_exit 3 sh -c '"$@" > /dev/full' sh "$PROGRAM" topics.csv $usual
  expect_text err 'the output is incomplete'
fi

expect_exit 0 "$PROGRAM" --help
expect_text out usage
