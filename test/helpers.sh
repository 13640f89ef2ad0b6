# What the scripts here share. It has no #! line, so that it isn't run as a test itself.

# Prints a square grid. Takes its side n, awk code that sets the value z of the cell at x, y, and
# optionally a marker for gaps.
grid() {
  awk -v n="$1" -v marker="${3:-}" 'BEGIN {
    printf "ncols %d\nnrows %d\nxllcorner 0\nyllcorner 0\ncellsize 1\n", n, n
    if (marker != "") print "NODATA_value " marker
    for (y = 0; y < n; y++) {
      for (x = 0; x < n; x++) {
        '"$2"'
        printf "%s ", z
      }
      print ""
    }
  }'
}

expect_same() {
  [ "$1" = "$2" ] || { echo "expected '$2', but got '$1'"; exit 1; }
}

# Runs `fill`, and prints the volumes in its balance on one line.
fill() {
  timeout 120 "$PROGRAM" fill "$@" > balance
  tail -n +2 balance | cut -d, -f2 | paste -s -d ' ' -
}
