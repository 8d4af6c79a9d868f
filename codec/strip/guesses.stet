// The endpoints that a strip's tiles start from. This is ../guess.stet and ../flat.stet in vectors.

import cpu/simd
import cpu/simd512
import ../flat { best_for_5_bits, best_for_6_bits }
import ../tile { Levels, tile_pixels, tile_side }
import ./colours { Axes, Channel, level_shift, top_level }
import ./pixels { Strip, Total, are_totals, tile_total }
import ./vectors { Lane, Line, Plane, Row, joined, lanes, plane_sum, set_pairs, strip_width }

// A tile that's half black and half white has the most, which is 2040 squared.
type Covariance = i32 where -(1 << 22) < it < 1 << 22
type Matrices = [[Row<Covariance>; 3]; 3]

pub simd fn first_guesses(strip: Strip) -> Row<u32> {
  (lowest, highest) = furthest_slots(strip, main_axes(covariances(strip)))
  var endpoints = [u16(0); 2 * lanes]
  for channel in 0..3 {
    plane = strip.planes[channel]
    var values: [ByteValue; 2 * lanes] = [0; 2 * lanes]
    set_pairs(
      edit values,
      lane => value_at(lane, plane, lowest[lane]),
      lane => value_at(lane, plane, highest[lane]),
    )
    for k in 0..2 * lanes {
      endpoints[k] |= ((values[k] * top_level(channel) + 127) / 255) << level_shift(channel)
    }
  }

  joined(endpoints)
}

type ByteValue = u16 where it <= 255

inline fn covariances(strip: Strip) -> Matrices {
  var matrices: Matrices = [[[0; lanes]; 3]; 3]
  for a in 0..3 {
    for b in 0..3 {
      if b > a { continue }
      matrices[a][b] =
        covariance(strip.planes[a], strip.planes[b], strip.totals[a], strip.totals[b])
      matrices[b][a] = matrices[a][b]
    }
  }

  matrices
}

// This is scaled by the square of the count, which keeps it whole.
inline fn covariance(
  a: Plane<u8>,
  b: Plane<u8>,
  a_totals: Row<Total>,
  b_totals: Row<Total>,
) -> Row<Covariance> {
  proved require are_totals(a_totals, a), are_totals(b_totals, b)

  // The instruction multiplies unsigned bytes by signed ones, and moving a channel by 128 changes
  // no covariance.
  var signed = [[i8(0); strip_width]; tile_side]
  for down in 0..tile_side {
    invariant every done in 0..down {
      every x in 0..strip_width { signed[done][x] == b[done][x] - 128 }
    }

    for x in 0..strip_width { signed[down][x] = i8.wrap(b[down][x] ^ 128) }
  }

  var scaled = [i32(0); lanes], checked: Row<Covariance> = [0; lanes]
  for lane in 0..lanes {
    products = plane_sum(lane, (down, x) => i32(a[down][x]) * i32(signed[down][x]))
    prove every down in 0..4 {
      every x in 0..strip_width {
        is_between(a[down][x], b[down][x], a[down][x] * signed[down][x], 1)
      }
    }

    prove a_totals[lane] == tile_total(a, lane) and b_totals[lane] == tile_total(b, lane)
    proof covariance_is_small(a_totals[lane], b_totals[lane], products)
    scaled[lane] = tile_pixels * products - a_totals[lane] * (b_totals[lane] - 128 * tile_pixels)
  }

  // Checking the range in the loop above would keep it out of full vectors.
  for lane in 0..lanes { checked[lane] = scaled[lane] }
  checked
}

// The bounds on a sum of products a * (b - 128), given the sums of a and b over so many pixels.
spec fn is_between(a: Int, b: Int, products: Int, count: Int) -> Bool {
  plain = products + 128 * a
  0 <= plain <= 255 * a and 255 * (a + b - 255 * count) <= plain <= 255 * b
}

proof fn covariance_is_small(a: Total, b: Total, products: Int) {
  require is_between(a, b, products, 16)
  claim -(1 << 22) < 16 * products - a * (b - 2048) < 1 << 22
}

// An axis has parts of up to 48 bits, so it's returned as three signed limbs of 16, lowest first.
inline fn main_axes(matrices: Matrices) -> [Axes; 3] {
  var start: [Row<Covariance>; 3] = [[0; lanes]; 3]
  for channel in 0..3 {
    for lane in 0..lanes {
      (red, green, blue) = (matrices[0][0][lane], matrices[1][1][lane], matrices[2][2][lane])
      wider = if green > red { matrices[1][channel][lane] } else { matrices[0][channel][lane] }
      start[channel][lane] = if blue > max(red, green) { matrices[2][channel][lane] } else { wider }
    }
  }

  // Adding this, and then flipping those bits back, carries what signed limbs need.
  signs: u32 = 0x8000_8000
  var lows = [[u32(0); lanes]; 3], highs = [[i32(0); lanes]; 3]
  for channel in 0..3 {
    for lane in 0..lanes {
      row = matrices[channel]
      part = Int(row[0][lane]) * start[0][lane]
        + Int(row[1][lane]) * start[1][lane]
        + Int(row[2][lane]) * start[2][lane]
        + signs
      lows[channel][lane] = u32.wrap(part) ^ signs
      highs[channel][lane] = i32(part >> 32)
    }
  }

  [
    Axes.of((channel, lane) => i16.wrap(lows[channel][lane])),
    Axes.of((channel, lane) => i16.wrap(lows[channel][lane] >> 16)),
    Axes.of((channel, lane) => i16(highs[channel][lane])),
  ]
}

// Finds the slots of the lowest and the highest pixel along each axis, in a Row's low four bits.
inline fn furthest_slots(strip: Strip, limbs: [Axes; 3]) -> (Row<u32>, Row<u32>) {
  // A pixel's position is too long for a lane. So its low 28 bits are kept apart, above room for
  // its slot, which gives a tie to the first pixel.
  var highs = [[i32(0); lanes]; tile_pixels], lows = [[u32(0); lanes]; tile_pixels]
  var least = [i32.max_value(); lanes], most = [i32.min_value(); lanes]
  for slot in 0..tile_pixels {
    for lane in 0..lanes {
      bottom = strip.slots[slot].along(lane, limbs[0], 0)
      middle = strip.slots[slot].along(lane, limbs[1], bottom >> 16)
      high = 16 * strip.slots[slot].along(lane, limbs[2], 0) + (middle >> 12)
      highs[slot][lane] = high
      lows[slot][lane] = (u32.wrap(middle) <<% 20) | ((u32.wrap(bottom) <<% 4) & 0xf_ffff)
      least[lane] = min(least[lane], high)
      most[lane] = max(most[lane], high)
    }
  }

  var lowest = [u32.max_value(); lanes], highest = [u32(0); lanes]
  for slot in 0..tile_pixels {
    for lane in 0..lanes {
      (high, low) = (highs[slot][lane], lows[slot][lane])
      lowest[lane] = if high == least[lane] {
        min(lowest[lane], low | u32(slot))
      } else {
        lowest[lane]
      }

      highest[lane] = if high == most[lane] {
        max(highest[lane], low | u32(15 - slot))
      } else {
        highest[lane]
      }
    }
  }

  for lane in 0..lanes { highest[lane] ^= 15 }
  (lowest, highest)
}

// This selects and shifts, since a lane can't index an array of its own.
inline fn value_at(lane: Lane, plane: Plane<u8>, slot: u32) -> ByteValue {
  [a, b, c, d] = [
    word(lane, plane[0]),
    word(lane, plane[1]),
    word(lane, plane[2]),
    word(lane, plane[3]),
  ]
  upper = if slot & 4 == 0 { a } else { b }
  lower = if slot & 4 == 0 { c } else { d }
  u16(((if slot & 8 == 0 { upper } else { lower }) >> (8 * Int(slot & 3))) & 255)
}

inline fn word(lane: Lane, line: Line<u8>) -> u32 {
  x = tile_side * lane
  u32(line[x]) | (u32(line[x + 1]) << 8) | (u32(line[x + 2]) << 16) | (u32(line[x + 3]) << 24)
}

// For each channel and mean, the bits that it adds to a flat tile's endpoints.
const flat_bits = [
  placed(best_for_5_bits, 0),
  placed(best_for_6_bits, 1),
  placed(best_for_5_bits, 2),
]

fn placed(best: [Levels; 256], channel: Channel) -> [u32; 256] {
  var bits = [u32(0); 256]
  for mean, levels in best {
    bits[mean] = u32((levels.start | (levels.end << 16)) << level_shift(channel))
  }

  bits
}

pub simd fn flat_guesses(strip: Strip) -> Row<u32> {
  simd.enable_gathers()
  simd512.enable()

  var endpoints = [u32(0); lanes]
  for channel in 0..3 {
    for lane in 0..lanes {
      endpoints[lane] |= flat_bits[channel][Int((strip.totals[channel][lane] + 8) >> 4)]
    }
  }

  endpoints
}
