# Notes

## Rules that must always hold
1. No water is lost or invented: what fell equals what soaked in plus what was added, and what was added
   equals what is stored plus what left the map.
2. A depression fills to its lowest outlet and no higher. It then spills into its neighbor, and the
   two become one pool once both have reached their shared rim. Full pools that share a rim are
   never listed apart, and the pools' volumes add up to what's stored.
3. Water never circles forever, and is never stranded on a slope, on a flat that has a way down, or
   above a lower neighbor. Every pool is level.
4. One rule settles every flat and every tie, so the same ground always gives the same answer.
5. Adding water in portions, in any order, gives the same balance, pools, flows and catchments as adding
   it all at once.
6. Input that can't be used is refused with a reason, and a refusal changes nothing.
7. Patching leaves no enclosed gap, and changes no other cell.
8. The flows into a pool less the flows out of it are exactly its volume. The flows from `added` sum to
   what was added, and those to `off_map` to what ran off.
9. No flow is negative, none leaves a pool that isn't full, and flows never lead in a circle.
10. No cell soaks up more than fell on it.
11. A cell that holds the header's marker is missing, however large that marker is.
12. If `fill` ends with exit code 0, its balance was written.

## Other rules that a user would notice
- Where three or more depressions meet at one height, they merge two at a time in the tie rule's
  order. So a parent may have no room of its own. If A and B merge before C joins them, a full A and
  B are listed under their parent, with nothing in `joined_with`, and a full B and C as two parts.
- Overflow crosses between its outlet and a neighbor that's no higher, and then goes where rain on the
  far one of the two would. If several neighbors would do, the tie rule picks one, whatever the slope.
- A level area with no way down is one pit, and its lowest cell is its first in reading order.
- A grid file needs `ncols`, `nrows`, `cellsize` and its corner or center. Cells have to be square.
  Its lines may end in LF, CR LF or CR.
- The corner or center, and the cell size, have to be within a trillion of 0, in a grid of rain too.
  That's tested on the header's own numbers. So a center at the very limit is accepted, though the
  depths are then saved with a corner beyond it, and can't be read back.
- A value is missing if it's `nan` or the header's `NODATA_value`, which is -9999 unless given. The
  two are compared as 32-bit floats, or to five digits if the value is beyond a billion.
- In a grid file, a number beyond the range of 64-bit floats counts as the nearest one in that range.
- Heights, and any values in a file, have to be within a billion of 0. A depression's capacity and the
  total water that fell have to be under about 9.2 trillion. Anything larger is refused.
- Water is never taken away: a negative depth is refused. On the command line, so is a depth with more
  than six decimal places.
- If `--soak` is given twice, the last one counts, as it does for an output.
- A grid of rain has to be the size of the ground's and, as a file, line up with it to a tenth of a
  cell. A missing depth adds nothing, and a depth over a missing height is ignored.
- Pouring on a cell that has no height is refused.
- Both commands patch the ground's enclosed gaps, unless they're given `--open-gaps`. A patched cell
  has a height, so it can be poured on, and a grid of rain's depth over it counts.
- A dry pit has no row from `added`, so its cells are in no such row's count.
- An outlet's coordinates are never written as -0. They're worked out as floats, so one that's halfway
  between two roundings may go either way.
- An output file may not be an input, or another output, however they're spelled. That's refused with
  exit code 2, and every file is left as it was. But if two new names are one file only because the
  disk ignores case, or a folder is mounted twice, that's found by saving the first of them. It's
  removed again, and any outputs before it stay saved.
- Each output is saved whole or not at all, in the order depths, pools, flows, catchments. If one can't
  be saved, those before it stay.
- An output goes to a standard stream if it's the same file, however it's spelled. Outputs on both streams
  are refused with exit code 2, before anything is written. But `/dev/null` never counts as standard error.
- If the two streams are one, as on a terminal or after `2>&1`, the balance follows a printed output. If
  saving replaces their file, as in `--pools out > out 2>&1`, the balance is lost and the exit code is 3.
