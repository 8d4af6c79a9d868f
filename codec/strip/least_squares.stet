// Finds the endpoints that best suit a strip's indices. Each step is taken for all three channels
// before the next, so that the processor has other work while it waits for one of them.

import ../tile { Channel, tile_pixels, tile_side }
import ./colours { Value, expand, inner_blends, shade_shift, top_shade }
import ./pixels { Fits, Strip, Total }
import ./vectors {
  Pairs, Plane, Row, from_halves, index_line, lanes, line_sum, pair_sum, plane_sum, set_pairs,
  strip_width,
}

type Bit = i8 where 0 <= it <= 1
type Count = i32 where 0 <= it <= tile_pixels
type Shade = u16 where it < 64

// For indices 1, 2 and 3: how many pixels have each, and what a channel of them adds up to.
// Index 0 has whatever is left.
type Counts = [Row<Count>; 3]
type Sums = [Row<Total>; 3]

// A tile whose pixels all have the same index has no single answer, and keeps its endpoints.
pub inline fn has_line(indices: u32) -> Bool { indices != indices.rotate_right(2) }

pub simd fn refit_endpoints(strip: Strip, current: Fits) -> Row<u32> {
  masks = index_masks(current.indices)
  counts = count_indices(masks)
  sums = [
    sum_by_index(strip.planes[0], masks),
    sum_by_index(strip.planes[1], masks),
    sum_by_index(strip.planes[2], masks),
  ]

  var below: [Pairs<Shade>; 3] = [[0; 2 * lanes]; 3], packed = [u16(0); 2 * lanes]
  for channel in 0..3 {
    below[channel] = shades_below(counts, sums[channel], strip.totals[channel], channel)
  }

  for channel in 0..3 {
    shades = best_rounding(below[channel], counts, sums[channel], strip.totals[channel], channel)
    for k in 0..2 * lanes { packed[k] |= shades[k] }
  }

  var endpoints = from_halves(packed)
  for lane in 0..lanes {
    endpoints[lane] = if has_line(current.indices[lane]) {
      endpoints[lane]
    } else {
      current.endpoints[lane]
    }
  }

  endpoints
}

// Marks the pixels that have index 1, 2 and 3.
inline fn index_masks(indices: Row<u32>) -> [Plane<Bit>; 3] {
  var masks: [Plane<Bit>; 3] = [[[0; strip_width]; tile_side]; 3]
  for down in 0..tile_side {
    line = index_line(indices, down)
    for index in 0..3 {
      for x in 0..strip_width {
        shift = 2 * (x % tile_side)
        masks[index][down][x] = if line[x] & u8(3 << shift) == u8((index + 1) << shift) {
          1
        } else {
          0
        }
      }
    }
  }

  masks
}

inline fn count_indices(masks: [Plane<Bit>; 3]) -> Counts {
  var counts: Counts = [[0; lanes]; 3]
  for index in 0..3 {
    mask = masks[index]
    var columns = [u8(0); strip_width]
    for x in 0..strip_width {
      columns[x] = u8(mask[0][x] + mask[1][x] + mask[2][x] + mask[3][x])
    }

    for lane in 0..lanes { counts[index][lane] = line_sum(lane, x => i32(columns[x])) }
  }

  counts
}

inline fn sum_by_index(plane: Plane<u8>, masks: [Plane<Bit>; 3]) -> Sums {
  var sums: Sums = [[0; lanes]; 3]
  for index in 0..3 {
    for lane in 0..lanes {
      sums[index][lane] =
        plane_sum(lane, (down, x) => i32(plane[down][x]) * i32(masks[index][down][x]))
    }
  }

  sums
}

// Fits a line to the values x by their indices q, and returns the shades just below its two ends.
//
// The floats give exactly the integer answer. Unless it's out of range anyway, each number is whole
// and under 2^24, and a quotient that isn't whole is too far from one to round to it.
inline fn shades_below(
  counts: Counts,
  sums: Sums,
  totals: Row<Total>,
  channel: Channel,
) -> Pairs<Shade> {
  var starts = [F32(0); lanes], ends = [F32(0); lanes]
  for lane in 0..lanes {
    q = F32(counts[0][lane] + 2 * counts[1][lane] + 3 * counts[2][lane])
    qq = F32(counts[0][lane] + 4 * counts[1][lane] + 9 * counts[2][lane])
    x = F32(totals[lane])
    qx = F32(sums[0][lane] + 2 * sums[1][lane] + 3 * sums[2][lane])
    start = qq * x - q * qx
    end = start + 3 * (tile_pixels * qx - q * x)
    divisor = 255 * (tile_pixels * qq - q * q)
    starts[lane] = start * F32(top_shade(channel)) / divisor
    ends[lane] = end * F32(top_shade(channel)) / divisor
  }

  var shades: Pairs<Shade> = [0; 2 * lanes]
  set_pairs(
    edit shades,
    lane => u16(starts[lane].to_int_clamped(0, 63)),
    lane => u16(ends[lane].to_int_clamped(0, 63)),
  )
  shades
}

// What index 0 has is never negative, but the compiler can't tell.
type Tally = i16 where -3 * 4080 <= it <= 4080
type SmallTally = i16 where -3 * 16 <= it <= 16

// Tries rounding each end down and up, and returns the best shades in their place in an endpoint.
inline fn best_rounding(
  below: Pairs<Shade>,
  counts: Counts,
  sums: Sums,
  totals: Row<Total>,
  channel: Channel,
) -> Pairs<u16> {
  var outer_counts: Pairs<SmallTally> = [0; 2 * lanes], inner_counts = copy outer_counts
  var outer_sums: Pairs<Tally> = [0; 2 * lanes], inner_sums = copy outer_sums
  set_pairs(
    edit outer_counts,
    lane => i16(tile_pixels - counts[0][lane] - counts[1][lane] - counts[2][lane]),
    lane => i16(counts[2][lane]),
  )
  set_pairs(edit inner_counts, lane => i16(counts[0][lane]), lane => i16(counts[1][lane]))
  set_pairs(
    edit outer_sums,
    lane => i16(totals[lane] - sums[0][lane] - sums[1][lane] - sums[2][lane]),
    lane => i16(sums[2][lane]),
  )
  set_pairs(edit inner_sums, lane => i16(sums[0][lane]), lane => i16(sums[1][lane]))

  var rounded: [Pairs<Value>; 2] = [[0; 2 * lanes]; 2]
  for k in 0..2 * lanes {
    shade = min(below[k], top_shade(channel) - 1)
    rounded[0][k] = expand(shade, channel)
    rounded[1][k] = expand(shade + 1, channel)
  }

  var best = [i32.max_value(); lanes]
  for choice in 0..4 {
    var outer: Pairs<Value> = [0; 2 * lanes]
    set_pairs(
      edit outer,
      lane => rounded[choice % 2][2 * lane],
      lane => rounded[choice / 2][2 * lane + 1],
    )
    inner = inner_blends(outer)

    var outer_rest = [i16(0); 2 * lanes], inner_rest = [i16(0); 2 * lanes]
    for k in 0..2 * lanes {
      outer_rest[k] = outer[k] * outer_counts[k] - (outer_sums[k] + outer_sums[k])
      inner_rest[k] = inner[k] * inner_counts[k] - (inner_sums[k] + inner_sums[k])
    }

    for lane in 0..lanes {
      cost = pair_sum(lane, k => i32(outer[k]) * i32(outer_rest[k]))
        + pair_sum(lane, k => i32(inner[k]) * i32(inner_rest[k]))
      best[lane] = min(best[lane], 4 * cost + i32(choice))
    }
  }

  var shades = [u16(0); 2 * lanes], steps: Pairs<Step> = [0; 2 * lanes]
  set_pairs(edit steps, lane => u16(best[lane] & 1), lane => u16((best[lane] >> 1) & 1))
  for k in 0..2 * lanes {
    shades[k] = (min(below[k], top_shade(channel) - 1) + steps[k]) << shade_shift(channel)
  }

  shades
}

type Step = u16 where it <= 1
