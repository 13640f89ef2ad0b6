// What it means for a depression's rim to be its lowest outlet. These are terms for claims.
import ./drainage { PitId }
import ./grid { Grid }
import ./hierarchy { Depression, Id }
import ./nesting { is_inside, parents_of }
import ./routes { height_between, touches }

// Whether a step from `cell` to `other` takes water out of a depression's catchment.
pub spec fn leads_out(
  ground: Grid,
  pit_of: [PitId?],
  parents: [Id?],
  id: Int,
  cell: Int,
  other: Int,
) -> Bool {
  0 <= cell < pit_of.size
    and 0 <= other < pit_of.size
    and touches(ground, cell, other)
    and is_inside(parents, pit_of[cell], id)
    and not is_inside(parents, pit_of[other], id)
}

// No way out of a depression is lower than its rim, and one that's just that high leads to where it
// spills.
pub spec fn has_lowest_outlet(
  ground: Grid,
  pit_of: [PitId?],
  depressions: [Depression],
  id: Int,
) -> Bool {
  opaque

  depression = depressions.get(id) else return false
  parents = parents_of(depressions)
  (every cell in 0..pit_of.size {
    every other in 0..pit_of.size {
      if leads_out(ground, pit_of, parents, id, cell, other) {
        height_between(ground, cell, other) >= depression.rim.units
      }
    }
  })
    and any cell in 0..pit_of.size {
      any other in 0..pit_of.size {
        leads_out(ground, pit_of, parents, id, cell, other)
          and height_between(ground, cell, other) == depression.rim.units
          and pit_of[other] == depression.spills_into
      }
    }
}
