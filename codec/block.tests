pub fn block_of(columns: Extent, rows: Extent, colours: [Colour; 16]) -> Block {
  Block(columns, rows, (across, down) => colours[4 * down + across])
}

pub fn plain_distance(a: Colour, b: Colour) -> Int {
  [(a.red, b.red), (a.green, b.green), (a.blue, b.blue)].sum(((x, y)) => (Int(x) - y).pow(2))
}

test "each pixel inside the image gets its nearest colour, and only those count" (
  columns: Extent,
  rows: Extent,
  colours: [Colour; 16],
  endpoints: Endpoints,
) {
  fit = block_of(columns, rows, colours).choose_indices(endpoints)
  var error = 0
  for slot in 0..16 {
    if slot % 4 < columns and slot / 4 < rows {
      distances = endpoints.palette().map(colour => plain_distance(colours[slot], colour))
      expect distances.find_min_by(it => it) == fit.tile.index(slot)
      error += distances[fit.tile.index(slot)]
    } else {
      expect fit.tile.index(slot) == 0
    }
  }

  expect fit.tile.endpoints == endpoints and fit.error == error
}
