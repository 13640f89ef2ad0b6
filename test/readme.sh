#!/bin/sh
# Runs each command that README.md shows after a $, with the built program, $PROGRAM. Each has to
# print just what's shown below it.
set -eu

project="$(dirname "$0")/.."
mkdir tmp examples
cp "$project/examples/valley.asc" examples
ln -s "$PROGRAM" tmp/basins

sed -n '/^    \$ /,/^$/s/^    //p' "$project/README.md" > shown
[ -s shown ]
sed -n 's/^\$ //p' shown | while read -r command; do
  echo "\$ $command"
  $command
done > printed
diff shown printed
