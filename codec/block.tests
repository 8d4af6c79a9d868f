import ../test/support/blocks { block_of, plain_distance }

test "each pixel inside the image gets its nearest colour, and only those count" (
  columns: Extent,
  rows: Extent,
  colours: [Colour; 16],
  endpoints: Endpoints,
) {
  fit = block_of(columns, rows, colours).choose_indices(endpoints)
  var error = 0
  for slot in 0..16 {
    if slot % 4 < columns and slot / 4 < rows {
      distances = endpoints.palette().map(colour => plain_distance(colours[slot], colour))
      expect distances.find_min_by(it => it) == fit.tile.index(slot)
      error += distances[fit.tile.index(slot)]
    } else {
      expect fit.tile.index(slot) == 0
    }
  }

  expect fit.tile.endpoints == endpoints and fit.error == error
}
