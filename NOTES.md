# Notes

## Open questions about the spec
- Should a gap in the data hold water back? Here a missing height counts as off the map, which suits
  a coast or a clipped catchment, but a void in a lake's bed drains that lake.

## Rules that must always hold
1. No water is lost or invented: what I added equals what is stored plus what left the map.
2. A depression fills to its lowest outlet and no higher. It then spills into its neighbor, and the
   two become one pool once both have reached their shared rim.
3. Water never circles forever, and is never stranded on a slope, on a flat that has a way down, or
   above a lower neighbor. Every pool is level.
4. One rule settles every flat and every tie, so the same ground always gives the same answer.
5. Adding water in portions, in any order, gives the same pools as adding it all at once.
6. Input that can't be used is refused with a reason, and a refusal changes nothing.
