#!/bin/sh
# Runs the example in README.md, and checks that it prints what README.md shows.
set -eu

project=$(dirname "$0")/..
cp -R "$project/examples" .
arguments=$(sed -n 's|^    tmp/practice ||p' "$project/README.md")
sed -n '/^prints$/,/^and a few lines/p' "$project/README.md" | sed '1,2d; $d; s/^    //' > shown

# README.md leaves out the legend, which ends the report.
"$PROGRAM" $arguments > out
sed '/^Recall is the expected share/,$d' out > printed
test -s shown
diff shown printed
