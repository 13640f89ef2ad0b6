# Notes

## Rules that must always hold
1. No water is lost or invented: what fell equals what soaked in plus what was added, and what was added
   equals what is stored plus what left the map. No cell soaks up more than fell on it.
2. A depression fills to its lowest outlet and no higher. It then spills into its neighbor, and the
   two become one pool once both have reached their shared rim. Full pools that share a rim are
   never listed apart, and the pools' volumes add up to what's stored.
3. Water never circles forever, and is never stranded on a slope, on a flat that has a way down, or
   above a lower neighbor. Every pool is level.
4. One rule settles every flat and every tie, so the same ground always gives the same answer.
5. Adding water in portions, in any order, gives the same balance, pools, flows and catchments as adding
   it all at once.
6. Input that can't be used is refused with a reason, and a refusal changes nothing.
7. Patching leaves no enclosed gap, and changes no other cell.
8. The flows into a pool less the flows out of it are exactly its volume. The flows from `added` sum to
   what was added, and those to `off_map` to what ran off. No flow is negative, none leaves a pool that
   isn't full, and flows never lead in a circle.
9. A cell that holds the header's marker for gaps is missing, however large that marker is. The two are
   compared as 32-bit floats, or to five digits if the cell's value is beyond a billion. Any number in a
   file that's beyond the range of 64-bit floats counts as the nearest one in that range.
10. If `fill` ends with exit code 0, its balance was written to a standard stream.
    - An output goes to a stream if it's the same file, however it's spelled. But `/dev/null` never counts
      as standard error.
    - Outputs on both streams are refused with exit code 2, before anything is written.
    - If the two streams are one, as on a terminal or after `2>&1`, the balance follows a printed output.
      If saving replaces their file, as in `--pools out > out 2>&1`, the balance is lost and the exit code
      is 3.

## Other rules that a user would notice

### Depressions and flows
- Where three or more depressions meet at one height, they merge two at a time in the tie rule's
  order. So a parent may have no room of its own. If A and B merge before C joins them, a full A and
  B are listed under their parent, with nothing in `joined_with`, and a full B and C as two parts.
- Overflow crosses between its outlet and a neighbor that's no higher, and then goes where rain on the
  far one of the two would. If several neighbors would do, the tie rule picks one, whatever the slope.
- A level pit's lowest cell is its first in reading order.
- A terrain is refused if a depression's capacity is over about 9.2 trillion.
- An outlet's coordinates are never written as -0. They're worked out as floats, so one that's halfway
  between two roundings may go either way.

### Grid files
- A grid file needs `ncols`, `nrows`, `cellsize` and its corner or center. Cells have to be square.
  Its lines may end in LF, CR LF or CR.
- In a grid of rain as in the ground, each value that isn't missing has to be within a billion of 0, and
  the corner or center and the cell size within a trillion. That's tested on the header's own numbers. So
  a center at the very limit is accepted, though the depths are then saved with a corner beyond it, and
  can't be read back.
- A file of rain has to line up with the ground's to a tenth of a cell.

### The command
- A depth on the command line is refused if it's negative, or has more than six decimal places.
- If `--soak` or an output is given twice, the last one counts.
- An output file may not be an input, or another output, however they're spelled. That's refused with
  exit code 2, and every file is left as it was. But if two new names are one file only because the
  disk ignores case, or a folder is mounted twice, that's found by saving the first of them. It's
  removed again, and any outputs before it stay saved.
- The outputs are saved in the order depths, pools, flows, catchments. If one can't be saved, those
  before it stay.
