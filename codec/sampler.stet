// Mixes the four pixels at the corners of a square, which go row by row, and rounds only at the
// end.

import ./address { Weight, full_weight }
import ./image { Colour }
import ./tile { Slot, tile_pixels, tile_side }

const all_shares = full_weight * full_weight

pub inline fn mix_colours(corners: [Colour; 4], across: Weight, down: Weight) -> Colour {
  [a, b, c, d] = corners
  Colour(
    mix_channel([a.red, b.red, c.red, d.red], across, down),
    mix_channel([a.green, b.green, c.green, d.green], across, down),
    mix_channel([a.blue, b.blue, c.blue, d.blue], across, down),
  )
}

inline fn mix_channel(values: [u8; 4], across: Weight, down: Weight) -> u8 {
  left = (full_weight - down) * values[0] + down * values[2]
  right = (full_weight - down) * values[1] + down * values[3]
  u8(((full_weight - across) * left + across * right + all_shares / 2) / all_shares)
}

// The rest does the same in one vector, straight from the corners' tiles. Its first half has the
// upper corners, and its second half the lower. Each half has the left and the right corner's red,
// then their green, their blue, and two spare lanes.
type Lanes<T> = [T; 16]
type Value = u16 where it <= 255

// Each corner's word is its whole tile, and `slot` is where the top left corner is in its own.
// In a `simd fn`, each loop here is a few instructions.
pub inline fn mix_tiles(words: [u64; 4], slot: Slot, across: Weight, down: Weight) -> Colour {
  var shifted = [u64(0); 4]
  for corner in 0..4 {
    shifted[corner] = words[corner] >> Int(index_shifts[slot][corner])
  }

  indices = spread(shifted, 0, false)
  (starts, ends) = (channels(spread(words, 0, true)), channels(spread(words, 2, true)))

  var values: Lanes<Value> = [0; 16]
  for k in 0..16 { values[k] = lane_blend(starts[k], ends[k], indices[k] & 3) }
  mix_across(mix_down(values, down_shares[down]), across_shares[across])
}

// Gives each lane two bytes of its corner's word: the one at `low`, and the next. If `swaps_blue`,
// a blue lane gets them the other way round.
inline fn spread(words: [u64; 4], low: Int, swaps_blue: Bool) -> Lanes<u16> {
  require 0 <= low <= 6

  var bytes = [u8(0); 32], picked = [u8(0); 32], lanes = [u16(0); 16]
  for corner in 0..4 {
    for byte in 0..8 {
      bytes[8 * corner + byte] = u8.wrap(words[corner] >> (8 * byte))
    }
  }

  for at in 0..32 {
    corner = at / 16 * 2 + at / 2 % 2
    picked[at] = bytes[8 * corner + low + (at + Int(swaps_blue and at % 16 / 4 == 2)) % 2]
  }

  for k in 0..16 {
    lanes[k] = u16(picked[2 * k]) | (u16(picked[2 * k + 1]) << 8)
  }

  lanes
}

// A mask leaves just a lane's level, and the top half of one product both brings it down and
// repeats its top bits. That needs the level to start high enough, which is why blue's bytes are
// swapped.
const masks = by_channel(0xf800, 0x07e0, 0x1f00)
const scales = by_channel(33 << 3, 65 << 7, 33 << 6)

fn by_channel(red: u16, green: u16, blue: u16) -> Lanes<u16> {
  var lanes = [u16(0); 16]
  for k in 0..16 { lanes[k] = [red, green, blue, red][k % 8 / 2] }
  lanes
}

inline fn channels(endpoints: Lanes<u16>) -> Lanes<Value> {
  var values: Lanes<Value> = [0; 16]
  for k in 0..16 {
    values[k] = u16((u32(endpoints[k] & masks[k]) * u32(scales[k])) >> 16)
  }

  values
}

// 10,922 / 32,768 is near enough to a third.
inline fn lane_blend(start: Value, end: Value, index: u16) -> Value {
  require index <= 3

  step = i32(i16(end) - i16(start)) * i32(i16(index * 10_922))
  u16(i16(start) + i16((step + 0x4000) >> 15))
}

// Each weight's share for every lane, so that no instructions are spent on spreading it out.
data DownShares { lanes: Lanes<u16> }
  where every k in 0..8 { Int(lanes[k]) + lanes[k + 8] == full_weight }

type AcrossShare = i16 where 0 <= it <= full_weight

const down_shares = all_down_shares()
const across_shares = all_across_shares()

fn all_down_shares() -> [DownShares; full_weight] {
  var table = [shares_down(0); full_weight]
  for down in 0..full_weight { table[down] = shares_down(down) }
  table
}

fn shares_down(down: Weight) -> DownShares {
  var lanes = [u16(down); 16]
  for k in 0..8 { lanes[k] = u16(full_weight - down) }
  DownShares { lanes }
}

fn all_across_shares() -> [[AcrossShare; 8]; full_weight] {
  var table: [[AcrossShare; 8]; full_weight] = [[0; 8]; full_weight]
  for across in 0..full_weight {
    for k in 0..8 {
      table[across][k] = i16(if k % 2 == 0 { full_weight - across } else { across })
    }
  }

  table
}

// Returns each column's mix less 2^15, since the next step multiplies signed numbers.
inline fn mix_down(values: Lanes<Value>, shares: DownShares) -> [i16; 8] {
  var weighted = [u16(0); 16], columns = [i16(0); 8]
  for k in 0..16 { weighted[k] = values[k] * shares.lanes[k] }
  prove every k in 0..16 { weighted[k] <= 255 * shares.lanes[k] }
  for k in 0..8 {
    columns[k] = i16.wrap((weighted[k] + weighted[k + 8]) ^ 0x8000)
  }

  columns
}

inline fn mix_across(columns: [i16; 8], shares: [AcrossShare; 8]) -> Colour {
  var totals = [i32(0); 4], bytes = [u8(0); 16]
  for k in 0..4 {
    mixed =
      i32(columns[2 * k]) * i32(shares[2 * k]) + i32(columns[2 * k + 1]) * i32(shares[2 * k + 1])
    totals[k] = mixed + (0x8000 * full_weight + all_shares / 2)
  }

  // The third byte of each total is its channel.
  for k in 0..4 {
    for byte in 0..4 { bytes[4 * k + byte] = u8.wrap(totals[k] >> (8 * byte)) }
  }

  Colour(bytes[2], bytes[6], bytes[10])
}

type Shift = u64 where it < 64

// For each slot of the top left corner, where each corner's index is in its tile's word.
const index_shifts = all_index_shifts()

fn all_index_shifts() -> [[Shift; 4]; tile_pixels] {
  var shifts: [[Shift; 4]; tile_pixels] = [[0; 4]; tile_pixels]
  for slot in 0..tile_pixels {
    for corner in 0..4 {
      (x, y) = ((slot + corner % 2) % tile_side, (slot / tile_side + corner / 2) % tile_side)
      shifts[slot][corner] = u64(32 + 2 * (y * tile_side + x))
    }
  }

  shifts
}
