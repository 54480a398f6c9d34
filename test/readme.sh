#!/bin/sh
# Runs the examples in README.md, and checks that they print what README.md shows.
set -eu

project=$(dirname "$0")/..
cp -R "$project/examples" .
sed -n 's|^    tmp/practice ||p' "$project/README.md" > commands
sed -n '/^prints$/,/^and a few lines/p' "$project/README.md" |
  sed '/^prints$/,/^$/d; /^and a few lines/d; s/^    //' > shown

# README.md leaves out the legend, which ends each output.
while read -r arguments; do
  "$PROGRAM" $arguments > out
  sed '/^Recall is the expected share/,$d; /^Cost is the mean/,$d' out
done < commands > printed
test -s shown
diff shown printed
