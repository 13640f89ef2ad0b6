#!/bin/sh
# Has the built program, $PROGRAM, trace a million pools that spill in one chain. Following each
# one's water to the end would take hours, and recursion would run out of stack.
set -eu
. "$(dirname "$0")/helpers.sh"

# A channel winds down a grid of four million cells, between high walls. Its pits each hold 1.
grid 2001 '
  reach = int((y - 1) / 2)
  along = reach % 2 ? n - 2 - x : x - 1
  step = reach * (n - 1) + along + (y % 2 == 0)
  is_channel = y % 2 ? x % (n - 1) : y > 0 && along == n - 3
  z = !is_channel ? 1 : step % 2 ? -step : -step - 2' 9999 > channel.asc

volumes=$(fill channel.asc --rain 1 --flows flows --catchments catchments)
expect_same "$volumes" "4004001 1000000 3004001"
expect_same "$(grep -c '^added' flows) $(grep -c '^[0-9]' flows)" "1000001 1000000"

# The last pool is fed by every cell but the border's, and spills all that the pools don't hold.
expect_same "$(grep '^[0-9]*,off_map' flows | cut -d, -f4-7)" "1.5,0.5,3996001,2996001"

# Each pool keeps 1, and has as many cells in the catchments as its row from added says.
awk -F '[, ]' '
  NR == FNR { if (FNR > 6) for (i = 1; i <= NF; i++) cells[$i]++; next }
  FNR == 1 { next }
  $1 == "added" && $6 != cells[$2 == "off_map" ? -1 : $2] { print "wrong cells: " $0; exit 1 }
  { kept[$1] -= $7; kept[$2] += $7 }
  END {
    for (place in kept) {
      expected = place == "added" ? -4004001 : place == "off_map" ? 3004001 : 1
      if (kept[place] != expected) { print place " kept " kept[place]; exit 1 }
    }
  }' catchments flows
