#!/bin/sh
# Gives the built program, $PROGRAM, two names for one output, on a real disk and with real links.
set -eu

mkdir folder folder/below
cd folder
echo 'ncols 1 nrows 1 xllcorner 0 yllcorner 0 cellsize 1 5' > ground.asc
echo old > kept
ln -s x link
ln -s ../x below/link

# Prints every name in the folder, when a name was last added or removed, and what the files hold.
state() {
  ls -AFR
  stat -c %y .
  cat kept
  [ ! -e x ] || cat x
}

# Takes two options that get the same file, and two that get files of their own.
expect_every_pair_refused() {
  before=$(state)
  names="x ./x below/../x $PWD/x link below/link"
  for first in $names; do
    for second in $names; do
      code=0
      "$PROGRAM" fill ground.asc $1 "$first" $2 "$second" $3 kept $4 new 2> ../error || code=$?
      if [ $code != 2 ] || ! grep -q 'would overwrite' ../error || [ "$(state)" != "$before" ]; then
        echo "$1 $first $2 $second ended with $code, and left:"
        cat ../error
        state
        exit 1
      fi
    done
  done
}

expect_every_two_outputs_refused() {
  expect_every_pair_refused --depths --pools --flows --catchments
  expect_every_pair_refused --depths --flows --pools --catchments
  expect_every_pair_refused --depths --catchments --pools --flows
  expect_every_pair_refused --pools --flows --depths --catchments
  expect_every_pair_refused --pools --catchments --depths --flows
  expect_every_pair_refused --flows --catchments --depths --pools
}

expect_every_two_outputs_refused
echo old > x
expect_every_two_outputs_refused
