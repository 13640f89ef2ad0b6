#!/bin/sh
# Runs the built program, $PROGRAM, on grids of four million cells. Work that grew with the square
# of the grid's size would take hours on these, and recursion would run out of stack.
set -eu
. "$(dirname "$0")/helpers.sh"

# Adds up the numbers on standard input exactly, and prints the sum in millionths.
millionths() {
  awk '{ for (i = 1; i <= NF; i++) sum += int($i * 1e6 + 0.5) } END { printf "%.0f", sum }'
}

# A million pits in a plain all share one rim, so they nest a million deep.
grid 2001 'z = x % 2 && y % 2 ? 0 : 1' > pits.asc
expect_same "$(fill pits.asc --pour 1001,1001,1000005 --pools pools)" "1000005 1000000 5"
expect_same "$(tail -n +2 pools)" "1999998,1,1,1,true,1000000,1000000,1000000,"
timeout 120 "$PROGRAM" depressions pits.asc > depressions
expect_same "$(tail -n 1 depressions | cut -d, -f1,2,13)" "1999998,,1000000"

# With one pit in the middle left dry, those after it can't merge, and are joined at their rim.
grid 2001 'z = x % 2 && y % 2 && !(x == 1001 && y == 1001) ? 1 : 0' > rain.asc
expect_same "$(fill pits.asc --rain-grid rain.asc --pools pools)" "999999 999999 0"
expect_same "$(tail -n +2 pools | cut -d, -f2-8)" "1,1,1,true,999999,999999,999999"

# A walled plain drains through one gap, however far away that is.
grid 2001 'z = x == 0 && y == 7 ? 0 : x % 2000 && y % 2000 ? 1 : 5' > plain.asc
expect_same "$(fill plain.asc --rain 1)" "4004001 0 4004001"

# One gap fills a walled plain, and takes the height of its one island.
grid 2001 'z = x == 1500 && y == 1500 ? 2 : x % 2000 && y % 2000 ? -9999 : 5' > hole.asc
expect_same "$(fill hole.asc --rain 4)" "16016004 11988003 4028001"
expect_same "$(fill hole.asc --rain 1 --open-gaps)" "8001 0 8001"

# A million gaps in a walled plain are each patched.
grid 2001 'z = x % 2 && y % 2 ? -9999 : x % 2000 && y % 2000 ? 1 : 5' > sieve.asc
expect_same "$(fill sieve.asc --rain 4)" "16016004 15984004 32000"

# On rough ground, rain in portions and cell by cell leaves the same pools as rain all at once.
grid 2001 'z = int(rand() * 100000) / 1000' > rough.asc
grid 2001 'z = 1.25' > rain.asc
at_once=$(fill rough.asc --rain 3 --depths depths --pools pools)
in_portions=$(fill rough.asc --rain 0.5 --rain-grid rain.asc --rain 1.25 --depths depths2 --pools pools2)
expect_same "$in_portions" "$at_once"
cmp depths depths2
cmp pools pools2

# The files that it saved add up to what was added, less what ran off.
stored=$((12012003000000 - $(echo "$at_once" | cut -d ' ' -f3 | millionths)))
expect_same "$(tail -n +7 depths | millionths)" "$stored"
expect_same "$(tail -n +2 pools | cut -d, -f7 | millionths)" "$stored"

# Soil that takes 1.5 of a rain of 4.5, in whatever portions, leaves the same as that rain of 3.
soaked=$(fill rough.asc --rain 0.5 --rain 0.25 --soak 1.5 --rain-grid rain.asc --rain-grid rain.asc \
  --rain-grid rain.asc --depths depths2 --pools pools2)
expect_same "$soaked" "18018004.5 6006001.5 $at_once"
cmp depths depths2
cmp pools pools2
