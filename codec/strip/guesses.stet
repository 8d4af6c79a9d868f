// The endpoints that a strip's tiles start from. This is ../guess.stet and ../flat.stet in vectors.

part proofs/guesses

import cpu/simd
import cpu/simd512
import ../flat { best_for_5_bits, best_for_6_bits }
import ../guess {
  axis_part, covariance_commutes, covariance_of, first_guess, is_furthest, position, products_of,
  scaled_covariance, to_endpoint,
}
import ../image { Colour }
import ../tile { Channel, Shades, PixelCount, Slot, tile_pixels, tile_side }
import ./colours { Axes, Colours, shade_shift, top_shade, unpacked, value_of }
import ./pixels { Strip, Total, are_totals, slot_holds_colour, tile_total }
import ./vectors { Lane, Line, Plane, Row, from_halves, lanes, plane_sum, set_pairs, strip_width }

// A tile that's half black and half white has the most, which is 2040 squared.
type Covariance = i32 where -(1 << 22) < it < 1 << 22
type Matrices = [[Row<Covariance>; 3]; 3]

pub simd fn first_guesses(strip: Strip) -> Row<u32> {
  claim every lane in 0..lanes { unpacked(result[lane]) == first_guess(strip.block(lane)) }

  matrices = covariances(strip)
  limbs = main_axes(matrices)
  (lowest, highest) = furthest_slots(strip, limbs)
  prove every lane in 0..lanes {
    is_furthest(strip.block(lane), lowest[lane] & 15, -1)
      and is_furthest(strip.block(lane), highest[lane] & 15, 1)
  } by {
    positions_are_plain(strip, matrices, limbs, lane)
  }

  endpoints_at(strip, lowest, highest)
}

// Rounds the colours at two slots of each tile.
inline fn endpoints_at(strip: Strip, lowest: Row<u32>, highest: Row<u32>) -> Row<u32> {
  claim every lane in 0..lanes {
    unpacked(result[lane]).start == to_endpoint(strip.colour(lane, lowest[lane] & 15))
      and unpacked(result[lane]).end == to_endpoint(strip.colour(lane, highest[lane] & 15))
  }

  var endpoints = [u16(0); 2 * lanes]
  for channel in 0..3 {
    invariant every k in 0..2 * lanes {
      endpoints[k] == packed_up_to(end_colour(strip, lowest, highest, k), channel)
    }

    values = values_at(strip.planes[channel], lowest, highest)
    spec earlier = endpoints
    for k in 0..2 * lanes {
      invariant every other in k..2 * lanes { endpoints[other] == earlier[other] }
      invariant every done in 0..k {
        endpoints[done] == packed_up_to(end_colour(strip, lowest, highest, done), channel + 1)
      }

      prove values[k] == value_of(end_colour(strip, lowest, highest, k), channel)
      proof shade_is_packed(end_colour(strip, lowest, highest, k), channel)
      endpoints[k] |= placed_shade(values[k], channel)
    }
  }

  prove every k in 0..2 * lanes {
    endpoints[k] == to_endpoint(end_colour(strip, lowest, highest, k))
  }

  from_halves(endpoints)
}

inline fn placed_shade(value: ByteValue, channel: Channel) -> u16 {
  ((value * top_shade(channel) + 127) / 255) << shade_shift(channel)
}

inline fn values_at(
  plane: Plane<u8>,
  lowest: Row<u32>,
  highest: Row<u32>,
) -> [ByteValue; 2 * lanes] {
  claim every k in 0..2 * lanes {
    slot = end_slot(lowest, highest, k)
    result[k] == plane[slot / 4][4 * (k / 2) + slot % 4]
  }

  var values: [ByteValue; 2 * lanes] = [0; 2 * lanes]
  set_pairs(
    edit values,
    lane => value_at(lane, plane, lowest[lane]),
    lane => value_at(lane, plane, highest[lane]),
  )
  values
}

type ByteValue = u16 where it <= 255

inline fn covariances(strip: Strip) -> Matrices {
  claim every a in 0..3 {
    every b in 0..3 {
      are_covariances(result[a][b], strip.planes[a], strip.planes[b])
    }
  }

  var matrices: Matrices = [[[0; lanes]; 3]; 3]
  for a in 0..3 {
    for b in 0..3 {
      invariant every i in 0..a + 1 {
        every j in 0..a + 1 {
          if max(i, j) < a or min(i, j) < b {
            are_covariances(matrices[i][j], strip.planes[i], strip.planes[j])
          }
        }
      }

      if b > a { continue }
      matrices[a][b] =
        covariance(strip.planes[a], strip.planes[b], strip.totals[a], strip.totals[b])
      matrices[b][a] = matrices[a][b]
    }
  }

  matrices
}

// This is scaled by the square of the count, which keeps it whole.
inline fn covariance(
  a: Plane<u8>,
  b: Plane<u8>,
  a_totals: Row<Total>,
  b_totals: Row<Total>,
) -> Row<Covariance> {
  proved require are_totals(a_totals, a), are_totals(b_totals, b)
  claim are_covariances(result, a, b) and are_covariances(result, b, a)

  // The instruction multiplies unsigned bytes by signed ones, and moving a channel by 128 changes
  // no covariance.
  var signed = [[i8(0); strip_width]; tile_side]
  for down in 0..tile_side {
    invariant every done in 0..down {
      every x in 0..strip_width { signed[done][x] == b[done][x] - 128 }
    }

    for x in 0..strip_width { signed[down][x] = i8.wrap(b[down][x] ^ 128) }
  }

  var scaled = [i32(0); lanes], checked: Row<Covariance> = [0; lanes]
  for lane in 0..lanes {
    products = plane_sum(lane, (down, x) => i32(a[down][x]) * i32(signed[down][x]))
    prove every down in 0..4 {
      every x in 0..strip_width {
        is_between(a[down][x], b[down][x], a[down][x] * signed[down][x], 1)
      }
    }

    prove a_totals[lane] == tile_total(a, lane) and b_totals[lane] == tile_total(b, lane)
    prove products == lane_products(a, b, lane) - 128 * tile_total(a, lane)
    proof covariance_is_small(a_totals[lane], b_totals[lane], products)
    scaled[lane] = tile_pixels * products - a_totals[lane] * (b_totals[lane] - 128 * tile_pixels)
  }

  // Checking the range in the loop above would keep it out of full vectors.
  for lane in 0..lanes { checked[lane] = scaled[lane] }
  checked
}

// An axis has parts of up to 48 bits, so it's returned as three signed limbs of 16, lowest first.
inline fn main_axes(matrices: Matrices) -> [Axes; 3] {
  claim every lane in 0..lanes {
    every channel in 0..3 {
      joined_limbs(result, lane, channel) == lane_axis(matrices, lane, channel)
    }
  }

  (lows, highs) = axis_halves(matrices, widest_rows(matrices))
  to_limbs(lows, highs)
}

// The row of each matrix whose channel varies most.
inline fn widest_rows(matrices: Matrices) -> [Row<Covariance>; 3] {
  claim every channel in 0..3 {
    every lane in 0..lanes {
      result[channel][lane] == matrices[widest(matrices, lane)][channel][lane]
    }
  }

  var start: [Row<Covariance>; 3] = [[0; lanes]; 3]
  for channel in 0..3 {
    for lane in 0..lanes {
      (red, green, blue) = (matrices[0][0][lane], matrices[1][1][lane], matrices[2][2][lane])
      wider = if green > red { matrices[1][channel][lane] } else { matrices[0][channel][lane] }
      start[channel][lane] = if blue > max(red, green) { matrices[2][channel][lane] } else { wider }
    }
  }

  start
}

// Adding this, and then flipping those bits back, carries what signed limbs need.
const signs: u32 = 0x8000_8000

// Multiplies each matrix by its row, and returns the two lower limbs and the top one.
inline fn axis_halves(
  matrices: Matrices,
  start: [Row<Covariance>; 3],
) -> ([Row<u32>; 3], [Row<i32>; 3]) {
  claim every channel in 0..3 {
    every lane in 0..lanes {
      is_split(
        row_times(matrices[channel], start, lane),
        result.0[channel][lane],
        result.1[channel][lane],
      )
    }
  }

  var lows = [[u32(0); lanes]; 3], highs = [[i32(0); lanes]; 3]
  for channel in 0..3 {
    invariant every done in 0..channel {
      every lane in 0..lanes {
        is_split(row_times(matrices[done], start, lane), lows[done][lane], highs[done][lane])
      }
    }

    for lane in 0..lanes {
      invariant every done in 0..lane {
        is_split(
          row_times(matrices[channel], start, done),
          lows[channel][done],
          highs[channel][done],
        )
      }

      row = matrices[channel]
      part = Int(row[0][lane]) * start[0][lane]
        + Int(row[1][lane]) * start[1][lane]
        + Int(row[2][lane]) * start[2][lane]
        + signs
      prove part == row_times(row, start, lane) + signs
      lows[channel][lane] = u32.wrap(part) ^ signs
      highs[channel][lane] = i32(part >> 32)
    }
  }

  (lows, highs)
}

inline fn to_limbs(lows: [Row<u32>; 3], highs: [Row<i32>; 3]) -> [Axes; 3] {
  claim every lane in 0..lanes {
    every channel in 0..3 {
      is_split(joined_limbs(result, lane, channel), lows[channel][lane], highs[channel][lane])
    }
  }

  [
    Axes.of((channel, lane) => i16.wrap(lows[channel][lane])),
    Axes.of((channel, lane) => i16.wrap(lows[channel][lane] >> 16)),
    Axes.of((channel, lane) => i16(highs[channel][lane])),
  ]
}

// Finds the slots of the lowest and the highest pixel along each axis, in a Row's low four bits.
inline fn furthest_slots(strip: Strip, limbs: [Axes; 3]) -> (Row<u32>, Row<u32>) {
  claim every lane in 0..lanes {
    every slot in 0..16 {
      (lowest, highest) = (result.0[lane] & 15, result.1[lane] & 15)
      position_in(strip, limbs, lane, lowest) + Int(slot < lowest)
        <= position_in(strip, limbs, lane, slot)
        <= position_in(strip, limbs, lane, highest) - Int(slot < highest)
    }
  }

  found = positions(strip, limbs)
  var lowest = [u32.max_value(); lanes], highest = [u32(0); lanes]
  for slot in 0..tile_pixels {
    invariant every lane in 0..lanes {
      lowest[lane] == found.least_key(lane, slot) and highest[lane] == found.most_key(lane, slot)
    }

    for lane in 0..lanes {
      invariant every other in 0..lanes {
        count = if other < lane { slot + 1 } else { slot }
        lowest[other] == found.least_key(other, count)
          and highest[other] == found.most_key(other, count)
      }

      (high, low) = (found.highs[slot][lane], found.lows[slot][lane])
      lowest[lane] = if high == found.least[lane] {
        min(lowest[lane], low | u32(slot))
      } else {
        lowest[lane]
      }

      highest[lane] = if high == found.most[lane] {
        max(highest[lane], low | u32(15 - slot))
      } else {
        highest[lane]
      }
    }
  }

  for lane in 0..lanes { highest[lane] ^= 15 }
  prove every lane in 0..lanes {
    every slot in 0..16 {
      (first, last) = (lowest[lane] & 15, highest[lane] & 15)
      found.key(lane, first) + Int(slot < first) * 16
        <= found.key(lane, slot)
        <= found.key(lane, last) - Int(slot < last) * 16
    }
  } by {
    least_key_is_first(found, lane, slot)
    most_key_is_first(found, lane, slot)
  }

  (lowest, highest)
}

// A pixel's position is too long for a lane. So its low 28 bits are kept apart, above room for its
// slot, which gives a tie to the first pixel. `least` and `most` are each tile's extreme highs.
data Positions {
  highs: [Row<i32>; tile_pixels] = [[0; lanes]; tile_pixels],
  lows: [Row<u32>; tile_pixels] = [[0; lanes]; tile_pixels],
  least: Row<i32> = [i32.max_value(); lanes],
  most: Row<i32> = [i32.min_value(); lanes],
}

inline fn positions(strip: Strip, limbs: [Axes; 3]) -> Positions {
  claim every lane in 0..lanes { result.has_extremes(lane, 16) }
  claim every lane in 0..lanes {
    every slot in 0..16 {
      result.key(lane, slot) == 16 * position_in(strip, limbs, lane, slot)
    }
  }

  var found = Positions {}
  for slot in 0..tile_pixels {
    invariant every lane in 0..lanes { found.has_extremes(lane, slot) }
    invariant every lane in 0..lanes {
      every done in 0..slot {
        found.key(lane, done) == 16 * position_in(strip, limbs, lane, done)
      }
    }

    spec earlier = found
    for lane in 0..lanes {
      invariant every done in 0..lane {
        found.key(done, slot) == 16 * position_in(strip, limbs, done, slot)
          and found.least[done] == min(earlier.least[done], found.highs[slot][done])
          and found.most[done] == max(earlier.most[done], found.highs[slot][done])
      }

      (high, low) = split_position(strip.slots[slot], limbs, lane)
      found.highs[slot][lane] = high
      found.lows[slot][lane] = low
      found.least[lane] = min(found.least[lane], high)
      found.most[lane] = max(found.most[lane], high)
    }
  }

  found
}

inline fn split_position(colours: Colours, limbs: [Axes; 3], lane: Lane) -> (i32, u32) {
  claim (1 << 32) * result.0 + result.1 == 16 * limb_sum(colours, limbs, lane)

  bottom = colours.along(lane, limbs[0], 0)
  middle = colours.along(lane, limbs[1], bottom >> 16)
  high = 16 * colours.along(lane, limbs[2], 0) + (middle >> 12)
  low = (u32.wrap(middle) <<% 20) | ((u32.wrap(bottom) <<% 4) & 0xf_ffff)
  prove low == (middle & 0xfff) * (1 << 20) + (bottom & 0xffff) * 16 by bits
  (high, low)
}

// This selects and shifts, since a lane can't index an array of its own.
inline fn value_at(lane: Lane, plane: Plane<u8>, slot: u32) -> ByteValue {
  claim result == plane[(slot & 15) / 4][4 * lane + (slot & 15) % 4]

  [a, b, c, d] = [
    word(lane, plane[0]),
    word(lane, plane[1]),
    word(lane, plane[2]),
    word(lane, plane[3]),
  ]
  upper = if slot & 4 == 0 { a } else { b }
  lower = if slot & 4 == 0 { c } else { d }
  u16(((if slot & 8 == 0 { upper } else { lower }) >> (8 * Int(slot & 3))) & 255)
}

inline fn word(lane: Lane, line: Line<u8>) -> u32 {
  claim every across in 0..4 { (result >> (8 * across)) & 255 == line[4 * lane + across] }

  x = tile_side * lane
  u32(line[x]) | (u32(line[x + 1]) << 8) | (u32(line[x + 2]) << 16) | (u32(line[x + 3]) << 24)
}

// For each channel and mean, the bits that it adds to a flat tile's endpoints.
const flat_bits = [
  placed(best_for_5_bits, 0),
  placed(best_for_6_bits, 1),
  placed(best_for_5_bits, 2),
]

fn placed(best: [Shades; 256], channel: Channel) -> [u32; 256] {
  var bits = [u32(0); 256]
  for mean, shades in best {
    bits[mean] = u32((shades.start | (shades.end << 16)) << shade_shift(channel))
  }

  bits
}

pub simd fn flat_guesses(strip: Strip) -> Row<u32> {
  simd.enable_gathers()
  simd512.enable()

  var endpoints = [u32(0); lanes]
  for channel in 0..3 {
    for lane in 0..lanes {
      endpoints[lane] |= flat_bits[channel][Int((strip.totals[channel][lane] + 8) >> 4)]
    }
  }

  endpoints
}
