#!/bin/sh
# Has the built program, $PROGRAM, send each output to where its standard output goes, by each kind
# of name. The output has to be just what it is in a file of its own, and the balance mustn't be lost.
set -eu

echo 'ncols 3 nrows 3 xllcorner 0 yllcorner 0 cellsize 1 9 9 9 9 1 9 9 9 9' > ground.asc
ln -s /dev/stdout link

fill() { "$PROGRAM" fill ground.asc --rain 1 "$@"; }

expect_apart() {
  if ! cmp -s printed alone || ! cmp -s errors balance; then
    echo "$1 printed:"
    cat printed
    echo "and on standard error:"
    cat errors
    exit 1
  fi
}

for option in --depths --pools --flows --catchments; do
  fill $option alone > balance
  for name in /dev/stdout /dev/fd/1 link; do
    fill $option $name 2> errors | cat > printed
    expect_apart "$option $name, into a pipe,"
  done

  for name in /dev/stdout /dev/fd/1 link printed; do
    fill $option $name 2> errors > printed
    expect_apart "$option $name, into a file,"
  done
done

code=0
fill --pools /dev/stdout > printed 2> /dev/full || code=$?
[ $code = 3 ] || { echo "the balance was lost, with exit code $code"; exit 1; }
