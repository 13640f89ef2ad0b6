# Reviews

## 2027-01-07, after `--soak` was added (caf0330)

**No bug found.**

### What was tried
- About 22,000 random grids, up to 40 by 40 and full of ties, flats and gaps, went through the built
  command with rain, pours, grids of rain and `--soak` in any order. A separate checker worked out the
  patches, routes, rims, capacities and soaking, and checked the balance and all four outputs. It also
  gave the same water in one dose, and on small grids found each overflow's `cells` by one more drop.
- Nine grids of 16 million cells, with `--soak` and all four outputs: rough, a winding flat, four
  million pits at one rim, deep chains, many gaps and one huge gap. They took 3 to 14 s and up to 2.2 GB.
- Odd headers, markers for gaps and ways to write a depth, and water up to the limit and just over it.
- Files cut short, doubled, linked, replaced during a run or piped from the command itself. Outputs to
  pipes and to a log, a write that fails part way, and a kill during a save. The old file was kept.
- From another project, 8,760 rains and two million pours gave the same pools, depths, flows and
  catchments as one dose.

### For the owner to decide
None of these is counted as a bug, but each could hurt a user.

1. **Should many small rains be quick while the soil has room?** On 4,000 by 4,000 cells, a dry month
   of hourly readings and then a storm (`--rain 0` 720 times, then `--rain 0.05`) takes 99 s with
   `--soak 0.02`, and 4 s without. One `--rain 0.05` with that soak gives the same balance in 4 s. In
   the library, 8,760 rains on a million cells took 79 s, against 16 s. README.md warns of this for
   the library, but not where it gives the command's times.
2. **Should a file that may be damaged be accepted in silence?** Values are counted, but line ends are
   ignored. Both of these end with exit code 0:
   - A 3 by 3 bowl with walls of 109 and a floor of 101 stores all of `--pour 1,1,8`. Cut off its last
     two bytes, so that the last height reads `10`, and it stores 0.
   - examples/valley.asc stores 15 of `--rain 5`. With `ncols` and `nrows` swapped, it stores 0.
3. **Should the command say how many cells of a grid of rain were missing?** A missing depth adds
   nothing, as NOTES.md says. So a radar outage looks like dry weather, and a grid that's all -9999
   gives `added,0` with no warning.
4. **Should the library refuse a negative rain as it does other water?** NOTES.md says that a negative
   depth is refused. `flood.rain(basins.Length(k))` with `k` at -1 panics in the caller, since that
   isn't a `Depth`, and `catch` doesn't see it. So does a `Grid` with the wrong number of values.
5. **Should two printed outputs be refused?** With `--pools /dev/stdout --flows /dev/stderr 2> flows.csv`,
   the balance goes to standard error as README.md says, and so lands at the end of flows.csv.

These gaps were tried too, and are as README.md and NOTES.md say. Earlier tickets settled the first
three: a patch can cut a notch that drains a lake, a marker of -9999999 written as -1e+07 is a deep pit,
and new depths stay if the pools can't be saved. The depths of a grid whose center is at the very limit
can't be read back.
