#!/bin/sh
# Has the built program, $PROGRAM, send each output to where its standard streams go, by each kind of
# name. The output has to be just what it is in a file of its own, and the balance mustn't be lost.
set -eu

echo 'ncols 3 nrows 3 xllcorner 0 yllcorner 0 cellsize 1 9 9 9 9 1 9 9 9 9' > ground.asc
ln -s /dev/stdout link
ln -s /dev/stderr error_link

fill() { "$PROGRAM" fill ground.asc --rain 1 "$@"; }

report() {
  echo "$1 printed:"
  cat printed
  echo "and on standard error:"
  cat errors
  exit 1
}

# Takes the files that hold the output and the balance, and what was tried.
expect_apart() { cmp -s $1 alone && cmp -s $2 balance || report "$3"; }

# Takes an exit code, and the options and redirections that have to give it.
expect_exit() {
  code=0
  eval "fill $2" > printed 2> errors || code=$?
  [ $code = $1 ] || report "$2 ended with $code, and"
}

expect_refused() {
  expect_exit 2 "$1"
  [ ! -s printed ] && [ ! -e new ] && [ $(wc -l < errors) = 1 ] \
    && grep -q 'balance has nowhere to go' errors || report "$1"
}

for option in --depths --pools --flows --catchments; do
  fill $option alone > balance
  for name in /dev/stdout /dev/fd/1 link; do
    fill $option $name 2> errors | cat > printed
    expect_apart printed errors "$option $name, into a pipe,"
  done

  for name in /dev/stdout /dev/fd/1 link printed; do
    fill $option $name 2> errors > printed
    expect_apart printed errors "$option $name, into a file,"
  done

  for name in /dev/stderr /dev/fd/2 error_link errors; do
    fill $option $name 2> errors > printed
    expect_apart errors printed "$option $name"
  done

  # If both streams are one, as on a terminal, the balance follows the output.
  for name in /dev/stdout /dev/stderr link; do
    expect_exit 0 "$option $name 2>&1"
    cat alone balance | cmp -s - printed || report "$option $name 2>&1"
  done

  # Wherever the balance goes, losing it is an error. In the last, saving replaces its file.
  for lost in 'saved > /dev/full' 'saved >&-' '/dev/stderr > /dev/full' \
    '/dev/stdout 2> /dev/full' '/dev/stdout 2>&-' 'printed 2> /dev/full' 'printed 2>&1'; do
    expect_exit 3 "$option $lost"
  done

  # An output on each stream leaves the balance nowhere to go.
  for other in --depths --pools --flows --catchments; do
    [ $other != $option ] || continue
    for name in /dev/stdout /dev/fd/1 link printed; do
      for error_name in /dev/stderr /dev/fd/2 error_link errors; do
        expect_refused "--depths new $option $name $other $error_name"
      done
    done

    expect_refused "$option /dev/stdout $other /dev/stderr >&2"
  done

  # An output that's thrown away can't be spoiled, even if the errors are thrown away too.
  expect_exit 0 "--depths /dev/null $option /dev/stdout 2> /dev/null"
  cmp -s printed alone || report "$option /dev/stdout 2> /dev/null"
done
