// The quantities that the library works in. They're exact decimals and not floats, so that sums of
// water balance exactly and don't depend on their order.

// A height or a depth, in whatever unit the ground was measured in. A Grid holds only Lengths, so a
// grid of catchments has each place's id as one too, which is then a whole number with no unit.
pub type Length = Decimal(6)

pub type Depth = Length where it >= 0

// An amount of water, as the depth that it would have if it all stood on one cell. Multiply it by a
// cell's area to get cubic units.
pub type Volume = Decimal(6)

// The volume of a layer of water that covers some cells, or none if that's too large for a Volume.
pub fn volume_of(depth: Length, cell_count: Int) -> Volume? {
  claim if result is some(volume) { volume.units == depth.units * cell_count }
  claim (result is not none) == (Int.min_value() <= depth.units * cell_count <= Int.max_value())

  Volume.units(try depth.units.checked_mul(cell_count))
}

test volume_of {
  0.25, 6            => 1.5
  0.25, 0            => 0
  9_000_000, 1 << 40 => none
}
