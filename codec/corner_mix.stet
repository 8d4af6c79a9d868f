// Mixes the four pixels at the corners of a square, which go row by row, and rounds only at the
// end.

part proofs/corner_mix

import ./address { Weight, full_weight }
import ./image { Colour }
import ./tile { Slot, Tile, blend, endpoint_colour, tile_pixels, tile_side }

const all_shares = full_weight * full_weight

pub inline fn mix_colours(corners: [Colour; 4], across: Weight, down: Weight) -> Colour {
  claim is_mix(result.red, corners.map(it => it.red), across, down)
  claim is_mix(result.green, corners.map(it => it.green), across, down)
  claim is_mix(result.blue, corners.map(it => it.blue), across, down)

  [a, b, c, d] = corners
  Colour(
    mix_channel([a.red, b.red, c.red, d.red], across, down),
    mix_channel([a.green, b.green, c.green, d.green], across, down),
    mix_channel([a.blue, b.blue, c.blue, d.blue], across, down),
  )
}

// Each corner counts by the area of the square that's opposite it, and a half rounds up.
spec fn is_mix(mixed: u8, values: [u8], across: Weight, down: Weight) -> Bool {
  require values.size == 4

  total = (256 - across) * (256 - down) * values[0]
    + across * (256 - down) * values[1]
    + (256 - across) * down * values[2]
    + across * down * values[3]
  -32_768 < 65_536 * mixed - total <= 32_768
}

inline fn mix_channel(values: [u8; 4], across: Weight, down: Weight) -> u8 {
  // Filtering never invents a value that's outside its corners' range.
  claim min(min(values[0], values[1]), min(values[2], values[3])) <= result
  claim result <= max(max(values[0], values[1]), max(values[2], values[3]))

  left = (full_weight - down) * values[0] + down * values[2]
  right = (full_weight - down) * values[1] + down * values[3]
  spec least = min(min(values[0], values[1]), min(values[2], values[3]))
  spec most = max(max(values[0], values[1]), max(values[2], values[3]))
  proof lies_between(values[0], values[2], down, least, most)
  proof lies_between(values[1], values[3], down, least, most)
  proof lies_between(left, right, across, 256 * least, 256 * most)
  u8(((full_weight - across) * left + across * right + all_shares / 2) / all_shares)
}

// The rest does the same in one vector, straight from the corners' tiles. Its first half has the
// upper corners, and its second half the lower. Each half has the left and the right corner's red,
// then their green, their blue, and two spare lanes.
type Lanes<T> = [T; 16]
type Value = u16 where it <= 255

// Each corner's word is its whole tile, and `slot` is where the top left corner is in its own.
// In a `simd fn`, each loop here is a few instructions.
pub inline fn mix_tiles(words: [u64; 4], slot: Slot, across: Weight, down: Weight) -> Colour {
  claim result == mix_colours(corner_colours(words, slot), across, down)

  values = read_corners(words, slot)
  mix_lanes(values, across, down)
}

// The four pixels, as a plain reading of their tiles gives them.
pub spec fn corner_colours(words: [u64; 4], slot: Slot) -> [Colour; 4] {
  [
    Tile.from_word(words[0]).colour(corner_slot(slot, 0)),
    Tile.from_word(words[1]).colour(corner_slot(slot, 1)),
    Tile.from_word(words[2]).colour(corner_slot(slot, 2)),
    Tile.from_word(words[3]).colour(corner_slot(slot, 3)),
  ]
}

spec fn corner_slot(slot: Slot, corner: Corner) -> Slot {
  (slot / 4 + corner / 2) % 4 * 4 + (slot % 4 + corner % 2) % 4
}

inline fn read_corners(words: [u64; 4], slot: Slot) -> Lanes<Value> {
  claim every k in 0..16 { result[k] == lane_value(words, slot, k) }

  var shifted = [u64(0); 4]
  for corner in 0..4 {
    invariant every done in 0..corner {
      shifted[done] == words[done] >> (32 + 2 * corner_slot(slot, done))
    }

    shifted[corner] = words[corner] >> Int(index_shifts[slot][corner])
  }

  indices = spread(shifted, 0, false)
  (starts, ends) = (endpoint_values(words, 0), endpoint_values(words, 2))

  var values: Lanes<Value> = [0; 16]
  for k in 0..16 {
    invariant every done in 0..k { values[done] == lane_value(words, slot, done) }

    values[k] = lane_blend(starts[k], ends[k], indices[k] & 3)
    spec word = words[corner_of(k)]
    proof lane_is_read(
      word,
      corner_slot(slot, corner_of(k)),
      k,
      u8(starts[k]),
      u8(ends[k]),
      indices[k],
      values[k],
    )
  }

  values
}

inline fn endpoint_values(words: [u64; 4], low: Int) -> Lanes<Value> {
  require 0 <= low <= 6
  claim every k in 0..16 {
    result[k] == channel_of(endpoint_colour(u16.wrap(words[corner_of(k)] >> (8 * low))), k)
  } by bits

  channels(spread(words, low, true))
}

inline fn mix_lanes(values: Lanes<Value>, across: Weight, down: Weight) -> Colour {
  claim result.red == mix_channel(lanes_from(values, 0), across, down)
  claim result.green == mix_channel(lanes_from(values, 2), across, down)
  claim result.blue == mix_channel(lanes_from(values, 4), across, down)

  columns = mix_down(values, down_shares[down])
  prove every k in 0..8 {
    down_shares[down].lanes[k + 8] == down and down_shares[down].lanes[k] == 256 - down
  }

  prove every k in 0..3 {
    mixed_pair(columns, across_shares[across], k)
      == mix_channel(lanes_from(values, 2 * k), across, down)
  } by {
    prove across_shares[across][2 * k] == 256 - across
      and across_shares[across][2 * k + 1] == across
  }

  mix_across(columns, across_shares[across])
}

// Gives each lane two bytes of its corner's word: the one at `low`, and the next. If `swaps_blue`,
// a blue lane gets them the other way round.
inline fn spread(words: [u64; 4], low: Int, swaps_blue: Bool) -> Lanes<u16> {
  require 0 <= low <= 6
  claim every k in 0..16 {
    pair = u16.wrap(words[corner_of(k)] >> (8 * low))
    result[k] == if swaps_blue and k % 8 / 2 == 2 { pair.rotate_right(8) } else { pair }
  } by bits

  var bytes = [u8(0); 32], picked = [u8(0); 32], lanes = [u16(0); 16]
  for corner in 0..4 {
    for byte in 0..8 {
      bytes[8 * corner + byte] = u8.wrap(words[corner] >> (8 * byte))
    }
  }

  for at in 0..32 {
    corner = at / 16 * 2 + at / 2 % 2
    picked[at] = bytes[8 * corner + low + (at + Int(swaps_blue and at % 16 / 4 == 2)) % 2]
  }

  for k in 0..16 {
    lanes[k] = u16(picked[2 * k]) | (u16(picked[2 * k + 1]) << 8)
  }

  lanes
}

// A mask leaves just a lane's shade, and the top half of one product both brings it down and
// repeats its top bits. That needs the shade to start high enough, which is why blue's bytes are
// swapped.
const masks = by_channel(0xf800, 0x07e0, 0x1f00)
const scales = by_channel(33 << 3, 65 << 7, 33 << 6)

fn by_channel(red: u16, green: u16, blue: u16) -> Lanes<u16> {
  var lanes = [u16(0); 16]
  for k in 0..16 { lanes[k] = [red, green, blue, red][k % 8 / 2] }
  lanes
}

inline fn channels(endpoints: Lanes<u16>) -> Lanes<Value> {
  claim every k in 0..16 {
    endpoint = if k % 8 / 2 == 2 { endpoints[k].rotate_right(8) } else { endpoints[k] }
    result[k] == channel_of(endpoint_colour(endpoint), k)
  } by bits

  var values: Lanes<Value> = [0; 16]
  for k in 0..16 {
    values[k] = u16((u32(endpoints[k] & masks[k]) * u32(scales[k])) >> 16)
  }

  values
}

// 10,922 / 32,768 is near enough to a third.
inline fn lane_blend(start: Value, end: Value, index: u16) -> Value {
  require index <= 3
  claim result == blend(u8(start), u8(end), index)

  step = i32(i16(end) - i16(start)) * i32(i16(index * 10_922))
  u16(i16(start) + i16((step + 0x4000) >> 15))
}

// Each weight's share for every lane, so that no instructions are spent on spreading it out.
data DownShares { lanes: Lanes<u16> }
  where every k in 0..8 { Int(lanes[k]) + lanes[k + 8] == full_weight }

type AcrossShare = i16 where 0 <= it <= full_weight

type DownTable = [DownShares; full_weight]
  where every down in 0..full_weight {
    every k in 0..8 { it[down].lanes[k + 8] == down }
  }

type AcrossTable = [[AcrossShare; 8]; full_weight]
  where every across in 0..full_weight {
    every k in 0..4 {
      it[across][2 * k] == full_weight - across and it[across][2 * k + 1] == across
    }
  }

const down_shares: DownTable = all_down_shares()
const across_shares: AcrossTable = all_across_shares()

fn all_down_shares() -> [DownShares; full_weight] {
  var table = [shares_down(0); full_weight]
  for down in 0..full_weight { table[down] = shares_down(down) }
  table
}

fn shares_down(down: Weight) -> DownShares {
  var lanes = [u16(down); 16]
  for k in 0..8 { lanes[k] = u16(full_weight - down) }
  DownShares { lanes }
}

fn all_across_shares() -> [[AcrossShare; 8]; full_weight] {
  var table: [[AcrossShare; 8]; full_weight] = [[0; 8]; full_weight]
  for across in 0..full_weight {
    for k in 0..8 {
      table[across][k] = i16(if k % 2 == 0 { full_weight - across } else { across })
    }
  }

  table
}

// Returns each column's mix less 2^15, since the next step multiplies signed numbers.
inline fn mix_down(values: Lanes<Value>, shares: DownShares) -> [i16; 8] {
  claim every k in 0..8 {
    result[k] + 0x8000 == values[k] * shares.lanes[k] + values[k + 8] * shares.lanes[k + 8]
  }

  var weighted = [u16(0); 16], columns = [i16(0); 8]
  for k in 0..16 { weighted[k] = values[k] * shares.lanes[k] }
  prove every k in 0..16 { weighted[k] <= 255 * shares.lanes[k] }
  for k in 0..8 {
    columns[k] = i16.wrap((weighted[k] + weighted[k + 8]) ^ 0x8000)
  }

  columns
}

inline fn mix_across(columns: [i16; 8], shares: [AcrossShare; 8]) -> Colour {
  proved require every k in 0..4 { shares[2 * k] + shares[2 * k + 1] == full_weight }
  claim result.red == mixed_pair(columns, shares, 0) % 256
  claim result.green == mixed_pair(columns, shares, 1) % 256
  claim result.blue == mixed_pair(columns, shares, 2) % 256

  var totals = [i32(0); 4], bytes = [u8(0); 16]
  for k in 0..4 {
    mixed =
      i32(columns[2 * k]) * i32(shares[2 * k]) + i32(columns[2 * k + 1]) * i32(shares[2 * k + 1])
    totals[k] = mixed + (0x8000 * full_weight + all_shares / 2)
  }

  // The third byte of each total is its channel.
  for k in 0..4 {
    for byte in 0..4 { bytes[4 * k + byte] = u8.wrap(totals[k] >> (8 * byte)) }
  }

  Colour(bytes[2], bytes[6], bytes[10])
}

type Shift = u64 where it < 64

type ShiftTable = [[Shift; 4]; tile_pixels]
  where every slot in 0..16 {
    every corner in 0..4 {
      it[slot][corner] == 32 + 2 * ((slot / 4 + corner / 2) % 4 * 4 + (slot % 4 + corner % 2) % 4)
    }
  }

// For each slot of the top left corner, where each corner's index is in its tile's word.
const index_shifts: ShiftTable = all_index_shifts()

fn all_index_shifts() -> [[Shift; 4]; tile_pixels] {
  var shifts: [[Shift; 4]; tile_pixels] = [[0; 4]; tile_pixels]
  for slot in 0..tile_pixels {
    for corner in 0..4 {
      (x, y) = ((slot + corner % 2) % tile_side, (slot / tile_side + corner / 2) % tile_side)
      shifts[slot][corner] = u64(32 + 2 * (y * tile_side + x))
    }
  }

  shifts
}
