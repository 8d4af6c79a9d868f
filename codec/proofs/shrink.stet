// Why a level's pixel is the mean of the area under it.

part of shrink

// Each channel of a pixel is the mean of those under it, weighted by the area of each that it
// covers. Those start at the pixel under its top left corner, and their areas add up to its own.
pub proof fn shrinking_takes_the_mean(larger: Picture, x: Size, y: Size, channel: Channel) {
  require x < shrunk(larger).width, y < shrunk(larger).height

  spec smaller = shrunk(larger)
  spec left = x * larger.width / smaller.width
  spec top = y * larger.height / smaller.height
  claim three_from(left, column => overlap(x, column, larger.width, smaller.width)) == larger.width
  claim three_from(top, row => overlap(y, row, larger.height, smaller.height)) == larger.height

  spec sum = three_from(top, row => {
    overlap(y, row, larger.height, smaller.height) * three_from(left, column => {
      overlap(x, column, larger.width, smaller.width) * value_of(larger.at(column, row), channel)
    })
  })

  claim is_rounded(value_of(smaller.at(x, y), channel), sum, larger.width * larger.height)

  columns = cover(x, larger.width, smaller.width)
  rows = cover(y, larger.height, smaller.height)
  under = [
    three_in_row(columns, rows.place(0), (column, row) => larger.at(column, row)),
    three_in_row(columns, rows.place(1), (column, row) => larger.at(column, row)),
    three_in_row(columns, rows.place(2), (column, row) => larger.at(column, row)),
  ]
  prove smaller.at(x, y) == shrunk_at(larger, x, y)
  prove smaller.at(x, y) == mean_colour(under, columns, rows, u64(larger.width * larger.height))
  prove every down in 0..3 {
    row_total(under[down], columns, channel) == three_from(left, column => {
      overlap(x, column, larger.width, smaller.width)
        * value_of(larger.at(column, rows.place(down)), channel)
    })
  }

  prove sum == total(under, columns, rows, channel)
}

spec fn three_from(first: Int, term: pure fn(Int) -> Int) -> Int {
  term(first) + term(first + 1) + term(first + 2)
}

// How much of the column or row `under` the pixel `at` covers, if the map is `side * next_side`
// long.
spec fn overlap(at: Int, under: Int, side: Side, next_side: Side) -> Int {
  opaque

  max(0, min((at + 1) * side, (under + 1) * next_side) - max(at * side, under * next_side))
}

// Whether `mean` is the nearest number to `sum / area`, and the even one if two are as near.
spec fn is_rounded(mean: Int, sum: Int, area: Int) -> Bool {
  opaque

  miss = 2 * (mean * area - sum)
  -area < miss < area or ((miss == area or miss == -area) and mean % 2 == 0)
}

spec fn Cover.length(self) -> Int { @shares[0] + @shares[1] + @shares[2] }

spec fn row_total(row: [Colour; 3], columns: Cover, channel: Channel) -> Int {
  opaque

  columns.shares[0] * value_of(row[0], channel)
    + columns.shares[1] * value_of(row[1], channel)
    + columns.shares[2] * value_of(row[2], channel)
}

spec fn total(under: [[Colour; 3]; 3], columns: Cover, rows: Cover, channel: Channel) -> Int {
  rows.shares[0] * row_total(under[0], columns, channel)
    + rows.shares[1] * row_total(under[1], columns, channel)
    + rows.shares[2] * row_total(under[2], columns, channel)
}
