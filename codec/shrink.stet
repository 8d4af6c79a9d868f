// Works out a level's pixels from those of the level before. Both span the whole map, so at an odd
// size a pixel covers only a part of some of those under it.

import ./image { Colour, Side, max_pixels }
import ./levels { next_height, next_width }

// The pixel at x and y in the level after one of this size, whose pixels `colour_at` gives.
pub inline fn shrunk_pixel(
  width: Side,
  height: Side,
  x: Int,
  y: Int,
  colour_at: pure fn(Int, Int) -> Colour,
) -> Colour {
  require width * height <= max_pixels, 0 <= x < next_width(width), 0 <= y < next_height(height)

  columns = cover(x, width, next_width(width))
  rows = cover(y, height, next_height(height))
  under = [
    three_in_row(columns, rows.place(0), colour_at),
    three_in_row(columns, rows.place(1), colour_at),
    three_in_row(columns, rows.place(2), colour_at),
  ]

  area = u64(width * height)
  Colour(
    rounded_mean(weighted_sum(under, columns, rows, colour => colour.red), area),
    rounded_mean(weighted_sum(under, columns, rows, colour => colour.green), area),
    rounded_mean(weighted_sum(under, columns, rows, colour => colour.blue), area),
  )
}

// The columns or rows under a pixel, of which there are at most three, and how much of each it
// covers. Any share that's left over is 0.
data Cover { first: Int, last: Int, shares: [u32; 3] }

inline fn Cover.place(self, number: Int) -> Int { min(@first + number, @last) }

// Lengths are whole numbers if the map is `side * next_side` long. Then the pixel `at` is `side`
// long, and each of those under it is `next_side` long.
inline fn cover(at: Int, side: Side, next_side: Side) -> Cover {
  require 0 <= at < next_side, next_side == next_width(side) or next_side == next_height(side)
  claim 0 <= result.first <= result.last < min(side, result.first + 3)
  claim result.shares[0] + result.shares[1] + result.shares[2] == side
  claim every under in 0..side {
    overlap = min((at + 1) * side, (under + 1) * next_side) - max(at * side, under * next_side)
    if result.first <= under <= result.last {
      result.shares[under - result.first] == overlap
    } else {
      overlap <= 0
    }
  }

  claim every number in 0..3 {
    (result.shares[number] > 0) == (result.first + number <= result.last)
  }

  (whole, before) = (u32(next_side), u32(at))
  if side == 2 * next_side {
    Cover { first: 2 * at, last: 2 * at + 1, shares: [whole, whole, 0] }
  } else if side == 2 * next_side + 1 {
    Cover { first: 2 * at, last: 2 * at + 2, shares: [whole - before, whole, before + 1] }
  } else if side == next_side {
    Cover { first: at, last: at, shares: [whole, 0, 0] }
  } else {
    // Three rows become two.
    Cover { first: at, last: at + 1, shares: [2 - before, 1 + before, 0] }
  }
}

inline fn three_in_row(
  columns: Cover,
  y: Int,
  colour_at: pure fn(Int, Int) -> Colour,
) -> [Colour; 3] {
  [colour_at(columns.place(0), y), colour_at(columns.place(1), y), colour_at(columns.place(2), y)]
}

inline fn weighted_sum(
  under: [[Colour; 3]; 3],
  columns: Cover,
  rows: Cover,
  channel: pure fn(Colour) -> u8,
) -> u64 {
  rows.weigh(down => columns.weigh(across => u64(channel(under[down][across]))))
}

inline fn Cover.weigh(self, value: pure fn(Int) -> u64) -> u64 {
  @shares[0] * value(0) + @shares[1] * value(1) + @shares[2] * value(2)
}

// A half goes to the even number, so that levels don't brighten.
inline fn rounded_mean(sum: u64, area: u64) -> u8 {
  require 1 <= area <= max_pixels, sum <= 255 * area
  claim -area <= 2 * (result * area - sum) <= area
  claim if 2 * (result * area - sum) == area or 2 * (sum - result * area) == area {
    result % 2 == 0
  }

  (mean, rest) = (sum / area, sum % area)
  u8(if 2 * rest + mean % 2 > area { mean + 1 } else { mean })
}
