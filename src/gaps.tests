import random
import ./model { patched_heights }
import ./sketch { sketch }

test "each enclosed gap takes the lowest height that's next to any of its cells" {
  expect patch_gaps(sketch(["9999999", "9.979.9", "99.9995", "9993999"]))
    == sketch(["9999999", "9397959", "9939995", "9993999"])
}

test "a gap that reaches the border stays, even if that's only by a corner" {
  ground = sketch([".9999", "9.999", "99.99", "99999"])
  expect patch_gaps(ground) == ground
}

test "an island is next to the gap around it, and keeps its own height" {
  expect patch_gaps(sketch(["55555", "5...5", "5.2.5", "5...5", "55555"]))
    == sketch(["55555", "52225", "52225", "52225", "55555"])
}

test "a grid with no inside, or with no heights, stays as it is" {
  ground =
    each(sketch(["."]), sketch(["1.1"]), sketch(["1", ".", "1"]), sketch(["...", "...", "..."]))
  expect patch_gaps(ground) == ground
}

test "patches match a model, whatever the share of missing heights" (seed: u64) {
  var rng = random.new(seed)
  (rows, columns) = (Size(1 + rng.below(10)), Size(1 + rng.below(10)))
  share = 1 + rng.below(6)
  heights = List<Int?>.filled_by(rows * columns, _ => {
    if rng.below(10) < share { none } else { rng.below(40) - 20 }
  })

  values = heights.map(height => height.map(units => Length.units(units)))
  patched = patch_gaps(Grid { rows, columns, values })
  expect patched.rows == rows and patched.columns == columns
  expect patched.values.map(value => value?.units) == patched_heights(columns, heights)
}
