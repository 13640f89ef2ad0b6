#!/bin/sh
# Gives the built program, $PROGRAM, two names for one output, on a real disk and with real links.
set -eu

mkdir folder folder/below
cd folder
echo 'ncols 1 nrows 1 xllcorner 0 yllcorner 0 cellsize 1 5' > ground.asc
ln -s x link
ln -s ../x below/link

# Prints every name in the folder, when a name was last added or removed, and what x holds.
state() {
  ls -AFR
  stat -c %y .
  [ ! -e x ] || cat x
}

expect_every_pair_refused() {
  before=$(state)
  names="x ./x below/../x $PWD/x link below/link"
  for depths in $names; do
    for pools in $names; do
      code=0
      "$PROGRAM" fill ground.asc --depths "$depths" --pools "$pools" 2> ../error || code=$?
      if [ $code != 2 ] || ! grep -q 'would overwrite' ../error || [ "$(state)" != "$before" ]; then
        echo "--depths $depths --pools $pools ended with $code, and left:"
        cat ../error
        state
        exit 1
      fi
    done
  done
}

expect_every_pair_refused
echo old > x
expect_every_pair_refused
