// Halves a map until it stops changing.
fn all_sizes(width: Side, height: Side) -> List<(Int, Int)> {
  var sizes: List<(Int, Int)> = [(width, height)]
  for level in 0..40 {
    sizes.push((next_width(sizes[level].0), next_height(sizes[level].1)))
  }

  sizes.dedup()
  sizes
}

test "the width stops at 1, and the height at 2 unless it's 1" {
  expect all_sizes(8192, 4096)[11..] == [(4, 2), (2, 2), (1, 2)]
  expect all_sizes(8191, 4095)[10..] == [(7, 3), (3, 2), (1, 2)]
  expect all_sizes(5, 7) == [(5, 7), (2, 3), (1, 2)]
  expect all_sizes(8, 1) == [(8, 1), (4, 1), (2, 1), (1, 1)]
  expect all_sizes(1, 2) == [(1, 2)]
}

test "the levels end when neither side can shrink" {
  side = (each(2, 3, 4) << each(0, 1, 2, 9, 29)) - each(0, 1)
  (width, height) = each((side, 1), (1, side), (side, side), (0xffff_ffff, side))
  expect count_levels(width, height) == all_sizes(width, height).size
}
