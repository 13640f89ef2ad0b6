#!/bin/sh
# Gives the built program, $PROGRAM, two years of hourly rains on a million cells whose soil has room.
# Going over the grid for each rain would take minutes.
set -eu
. "$(dirname "$0")/helpers.sh"

grid 1001 'z = int(rand() * 100) / 1000' > grid.asc

# Prints some options once for each hour.
hourly() { yes -- "$1" | head -n 17520; }

# Takes options with one rain, and the same water with many. The margin is for a busy machine.
expect_as_quick() {
  start=$(date +%s)
  "$PROGRAM" fill grid.asc --soak 0.02 --depths depths $1 > balance
  limit=$((2 * ($(date +%s) - start) + 10))
  timeout $limit "$PROGRAM" fill grid.asc --soak 0.02 --depths depths2 $2 > balance2 \
    || { echo "in many rains, $1 failed or took over $limit s"; exit 1; }
  cmp balance balance2
  cmp depths depths2
}

expect_as_quick "--rain 0.05" "$(hourly '--rain 0') --rain 0.05"
expect_as_quick "--rain 0.01752" "$(hourly '--rain 0.000001')"
expect_as_quick "--rain 0.03504 --pour 5,5,17520 --rain-grid grid.asc" \
  "--rain-grid grid.asc $(hourly '--rain 0.000002 --pour 5,5,1')"
