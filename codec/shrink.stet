// Works out a level's pixels from those of the level before. Both span the whole map, so at an odd
// size a pixel covers only a part of some of those under it.

part proofs/shrink

import ./image { Colour, Side, black, max_pixels }
import ./levels { level_height, level_width, next_height, next_width }
import ./picture { Picture, picture_of }
import ./tile { Channel }

// The pixel at x and y in the level after one of this size, whose pixels `colour_at` gives.
pub inline fn shrunk_pixel(
  width: Side,
  height: Side,
  x: Int,
  y: Int,
  colour_at: pure fn(Int, Int) -> Colour,
) -> Colour {
  require width * height <= max_pixels, 0 <= x < next_width(width), 0 <= y < next_height(height)

  columns = cover(x, width, next_width(width))
  rows = cover(y, height, next_height(height))
  under = [
    three_in_row(columns, rows.place(0), colour_at),
    three_in_row(columns, rows.place(1), colour_at),
    three_in_row(columns, rows.place(2), colour_at),
  ]

  mean_colour(under, columns, rows, u64(width * height))
}

inline fn mean_colour(under: [[Colour; 3]; 3], columns: Cover, rows: Cover, area: u64) -> Colour {
  proved require 1 <= area <= max_pixels, area == columns.length() * rows.length()
  claim is_rounded(result.red, total(under, columns, rows, 0), area)
  claim is_rounded(result.green, total(under, columns, rows, 1), area)
  claim is_rounded(result.blue, total(under, columns, rows, 2), area)
  claim never panics

  Colour(
    rounded_mean(weighted_sum(under, columns, rows, 0), area),
    rounded_mean(weighted_sum(under, columns, rows, 1), area),
    rounded_mean(weighted_sum(under, columns, rows, 2), area),
  )
}

// The columns or rows under a pixel, of which there are at most three, and how much of each it
// covers. Any share that's left over is 0.
data Cover { first: Int, last: Int, shares: [u32; 3] }

inline fn Cover.place(self, number: Int) -> Int { min(@first + number, @last) }

// Lengths are whole numbers if the map is `side * next_side` long. Then the pixel `at` is `side`
// long, and each of those under it is `next_side` long.
inline fn cover(at: Int, side: Side, next_side: Side) -> Cover {
  require 0 <= at < next_side, next_side == next_width(side) or next_side == next_height(side)
  claim 0 <= result.first <= result.last < min(side, result.first + 3)
  claim result.first == at * side / next_side and result.length() == side
  claim every number in 0..3 {
    result.shares[number] == overlap(at, result.first + number, side, next_side)
  }

  claim every number in 0..3 {
    (result.shares[number] > 0) == (result.first + number <= result.last)
  }

  (whole, before) = (u32(next_side), u32(at))
  if side == 2 * next_side {
    Cover { first: 2 * at, last: 2 * at + 1, shares: [whole, whole, 0] }
  } else if side == 2 * next_side + 1 {
    Cover { first: 2 * at, last: 2 * at + 2, shares: [whole - before, whole, before + 1] }
  } else if side == next_side {
    Cover { first: at, last: at, shares: [whole, 0, 0] }
  } else {
    // Three rows become two.
    Cover { first: at, last: at + 1, shares: [2 - before, 1 + before, 0] }
  }
}

inline fn three_in_row(
  columns: Cover,
  y: Int,
  colour_at: pure fn(Int, Int) -> Colour,
) -> [Colour; 3] {
  [colour_at(columns.place(0), y), colour_at(columns.place(1), y), colour_at(columns.place(2), y)]
}

inline fn weighted_sum(
  under: [[Colour; 3]; 3],
  columns: Cover,
  rows: Cover,
  channel: Channel,
) -> u64 {
  proved require columns.length() * rows.length() <= max_pixels
  claim result == total(under, columns, rows, channel)
  claim result <= 255 * columns.length() * rows.length()
  claim never panics

  rows.shares[0] * row_sum(under[0], columns, channel)
    + rows.shares[1] * row_sum(under[1], columns, channel)
    + rows.shares[2] * row_sum(under[2], columns, channel)
}

inline fn row_sum(row: [Colour; 3], columns: Cover, channel: Channel) -> u64 {
  claim result == row_total(row, columns, channel) and result <= 255 * columns.length()

  u64(columns.shares[0]) * value_of(row[0], channel)
    + u64(columns.shares[1]) * value_of(row[1], channel)
    + u64(columns.shares[2]) * value_of(row[2], channel)
}

inline fn value_of(colour: Colour, channel: Channel) -> u8 {
  [colour.red, colour.green, colour.blue][channel]
}

// A half goes to the even number, so that levels don't brighten.
inline fn rounded_mean(sum: u64, area: u64) -> u8 {
  require 1 <= area <= max_pixels, sum <= 255 * area
  claim is_rounded(result, sum, area)
  claim never panics

  (mean, rest) = (sum / area, sum % area)
  u8(if 2 * rest + mean % 2 > area { mean + 1 } else { mean })
}

// The whole of the next level.
pub spec fn shrunk(larger: Picture) -> Picture {
  opaque

  claim result.width == next_width(larger.width) and result.height == next_height(larger.height)
  claim every y in 0..result.height {
    every x in 0..result.width { result.at(x, y) == shrunk_at(larger, x, y) }
  }

  picture_of(
    next_width(larger.width),
    next_height(larger.height),
    (x, y) => shrunk_at(larger, x, y),
  )
}

pub spec fn shrunk_at(larger: Picture, x: Int, y: Int) -> Colour {
  opaque

  if not (0 <= x < next_width(larger.width) and 0 <= y < next_height(larger.height)) {
    return black
  }

  shrunk_pixel(larger.width, larger.height, x, y, (across, down) => larger.at(across, down))
}

pub spec fn level_picture(source: Picture, level: Int) -> Picture {
  claim result.width == level_width(source.width, level)
  claim result.height == level_height(source.height, level)

  if level <= 0 { source } else { shrunk(level_picture(source, level - 1)) }
}
