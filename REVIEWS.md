# Reviews

## 2027-01-07, after `--soak` was added (caf0330)

**No bug found.**

### What was tried
- About 22,000 random grids, up to 40 by 40 and full of ties, flats and gaps, went through the built
  command with rain, pours, grids of rain and `--soak` in any order. A separate checker worked out the
  patches, routes, rims, capacities and soaking, and checked the balance and all four outputs. It also
  gave the same water in one dose, and on small grids found each overflow's `cells` by one more drop.
- Nine grids of 16 million cells, with `--soak` and all four outputs: rough, a winding flat, four
  million pits at one rim, deep chains, many gaps and one huge gap. They took 3 to 14 s and up to 2.2 GB.
- Odd headers, markers for gaps and ways to write a depth, and water up to the limit and just over it.
- Files cut short, doubled, linked, replaced during a run or piped from the command itself. Outputs to
  pipes and to a log, a write that fails part way, and a kill during a save. The old file was kept.
- From another project, 8,760 rains and two million pours gave the same pools, depths, flows and
  catchments as one dose.

### For the owner to decide
None of these is counted as a bug, but each could hurt a user.

1. **Should many small rains be quick while the soil has room?** On 4,000 by 4,000 cells, a dry month
   of hourly readings and then a storm (`--rain 0` 720 times, then `--rain 0.05`) takes 99 s with
   `--soak 0.02`, and 4 s without. One `--rain 0.05` with that soak gives the same balance in 4 s. In
   the library, 8,760 rains on a million cells took 79 s, against 16 s. README.md warns of this for
   the library, but not where it gives the command's times.
2. **Should a file that may be damaged be accepted in silence?** Values are counted, but line ends are
   ignored. Both of these end with exit code 0:
   - A 3 by 3 bowl with walls of 109 and a floor of 101 stores all of `--pour 1,1,8`. Cut off its last
     two bytes, so that the last height reads `10`, and it stores 0.
   - examples/valley.asc stores 15 of `--rain 5`. With `ncols` and `nrows` swapped, it stores 0.
3. **Should the command say how many cells of a grid of rain were missing?** A missing depth adds
   nothing, as NOTES.md says. So a radar outage looks like dry weather, and a grid that's all -9999
   gives `added,0` with no warning.
4. **Should the library refuse a negative rain as it does other water?** NOTES.md says that a negative
   depth is refused. `flood.rain(basins.Length(k))` with `k` at -1 panics in the caller, since that
   isn't a `Depth`, and `catch` doesn't see it. So does a `Grid` with the wrong number of values.
5. **Should two printed outputs be refused?** With `--pools /dev/stdout --flows /dev/stderr 2> flows.csv`,
   the balance goes to standard error as README.md says, and so lands at the end of flows.csv.

These gaps were tried too, and are as README.md and NOTES.md say. Earlier tickets settled the first
three: a patch can cut a notch that drains a lake, a marker of -9999999 written as -1e+07 is a deep pit,
and new depths stay if the pools can't be saved. The depths of a grid whose center is at the very limit
can't be read back.

## 2027-01-07, a second look at the same code (6cb75c8)

**One small bug: a usable grid is refused.** No wrong answer, lost file or panic was found.

### Bug: a grid is refused if its marker for gaps is the lowest 64-bit float, to 15 or 16 digits
The input is `basins fill g.asc --rain 1`, with this as g.asc:

    ncols 4
    nrows 3
    xllcorner 0
    yllcorner 0
    cellsize 1
    NODATA_value -1.79769313486232e+308
    9 9 9 9
    9 1 9 9
    9 9 9 -1.79769313486232e+308

- **The right answer** is 11 added, 1 stored and 10 run off. README.md says that a value is missing if
  it's the header's `NODATA_value`, and no rule limits that marker's size. This one is the lowest 64-bit
  float as `%.15g` prints it. The same marker written as `-1.79769313486e+308` gives the right answer.
- **The program** says `g.asc:6:14: expected a number`, with exit code 1. So does `depressions`, and
  such a header is refused even if no cell is missing.
- With `-1.7976931348623157e+308` in the header, the last cell is refused instead, at 9:7. NOTES.md says
  that the two only have to agree to five digits. `-1.797693134862316e+308` is refused there too.

### What was tried
- 44 pairs of a header's marker and a cell's value, odd encodings and line ends, and extreme cell sizes.
- 300 random grids of up to 130 by 130. Each was moved to both ends of the range of heights, framed
  with gaps, set beside a copy of itself, and given its own depths as rain, with no change in its depths.
  When full, each matched a separate priority-flood fill.
- Numbers of 20 digits and more, grids of one to three rows or columns, and millions of pits in a
  crater, on a dome and in nested rows. None took over 16 s. A 4.9 GB file of 196 million cells took 61 s
  and 7 GB, and its pools added up to what was stored.
- 60,000 each of `--pour`, `--rain` and `--rain-grid` on a small grid, in under a second. Full and closed
  standard streams, names that aren't UTF-8, chains of links, and four runs saving to one file at once.
- From another project: `stet prove deps`, copies of a flood, 32 floods in tasks on one terrain, and all
  the outputs after each of 50 rains.
- Without `--soak`, 16 million cells give the same four outputs as before it was added, in about the
  same time.

### For the owner to decide
These follow on from the five above, and aren't counted as bugs.

6. **Should the command warn of a marker that the header doesn't give?** In a walled row of
   `9 1 -32768 1 9` with no `NODATA_value`, the gap is read as a pit. It stores 300 of `--rain 100`,
   where the same row with -9999 stores 24.
7. **Should it warn of cells that are measured in degrees?** With `cellsize 0.000277777777778` and
   heights in meters, examples/valley.asc stores a `cubic_volume` of 4.6e-07 of `--rain 1`. README.md says
   that the units have to match, but the command says nothing.
8. **Should a grid of rain with more than six decimal places be rounded in silence?** 288 grids of
   0.0000004 add nothing, though they come to 0.000115 on each cell. `--rain` refuses such a depth.
9. **Should an output that's given twice be refused?** `--pools a.csv --pools b.csv` ends with exit
   code 0, and leaves an old a.csv as it was, where it could be taken for this run's.
10. **Should a lost balance always give exit code 3?** It does with `> /dev/full`. But with
    `--pools /dev/stdout 2> /dev/full`, the balance is lost and the exit code is 0.
11. **Should the library be able to save heights?** `write_grid` is meant for depths and catchments, but
    it's the only way to save patched ground. It writes a real height of -9999 just as it does a missing one.

## The owner's answers to both reviews

The bug is fixed. Questions 1, 5 and 10 are fixed too, and so are the swapped sizes in question 2.
README.md says that a file which is cut inside its last number isn't noticed. Questions 3, 4, 6 to 9
and 11 stay as built.
