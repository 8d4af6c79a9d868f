// Reads one pixel of a stored tile. It's `Tile.colour` by table lookups, which leave so few
// instructions waiting for the tile that the processor can fetch several scattered ones at once.

import ./image { Colour }
import ./tile { BlendIndex, Endpoints, Slot, Tile, endpoint_colour, tile_bytes }

// What a bit of an endpoint adds to a blend doesn't depend on the other bits. So a blend is a sum
// of four parts, which this gives for each index, each byte of the endpoints, and that byte's
// value.
//
// A part has all three channels in fixed point, with just enough places that the sum rounds as the
// exact blend does. From the top, red has 8 + 2 bits, green 8 + 4 and blue 8 + 2.
const parts: Parts = all_parts()
const half_in_each = (1 << 23) + (1 << 13) + (1 << 1)

pub inline fn look_up_colour(stored: [u8], slot: Slot) -> Colour {
  require stored.size == tile_bytes
  claim result == Tile.from_word(stored.load_le64(0)).colour(slot)

  index = Int((stored.load_le32(4) >> (2 * slot)) & 3)
  [start_low, start_high, end_low, end_high] = parts[index]
  sum = u64(start_low[stored[0]]) + start_high[stored[1]] + end_low[stored[2]] + end_high[stored[3]]

  proof parts_add_up(index, stored[0], stored[1], stored[2], stored[3], sum)
  from_fields(sum)
}

inline fn from_fields(sum: u64) -> Colour {
  Colour(u8.wrap(sum >> 24), u8.wrap(sum >> 14), u8.wrap(sum >> 2))
}

type Parts = [[[u32; 256]; 4]; 4]
  where every index in 0..4 {
    every place in 0..4 {
      every byte in 0..256 { it[index][place][byte] == part(index, place, u8(byte)) }
    }
  }

fn all_parts() -> [[[u32; 256]; 4]; 4] {
  var table = [[[u32(0); 256]; 4]; 4]
  for index in 0..4 {
    for place in 0..4 {
      for byte in 0..256 { table[index][place][byte] = part(index, place, u8(byte)) }
    }
  }

  table
}

// `place` counts the endpoints' bytes: the start's low and high, and then the end's.
fn part(index: BlendIndex, place: Int, byte: u8) -> u32 {
  colour = endpoint_colour(if place % 2 == 0 { u16(byte) } else { u16(byte) * 256 })
  thirds = if place < 2 { 3 - index } else { index }
  u32(
    to_fields(thirds * colour.red, thirds * colour.green, thirds * colour.blue)
      + (if place == 0 { half_in_each } else { 0 })
  )
}

// Takes each channel in thirds.
fn to_fields(red: Int, green: Int, blue: Int) -> Int {
  4 * red / 3 * (1 << 22) + 16 * green / 3 * (1 << 10) + 4 * blue / 3
}

// The rest proves that the four parts add up to the format's blend.
spec fn endpoint_from(low: u8, high: u8) -> u16 { u16(low + 256 * high) }

// Red is all in an endpoint's high byte and blue in its low byte, while green is split between
// them.
proof fn bytes_add_up(low: u8, high: u8) {
  claim endpoint_colour(u16(low)).red == 0 and endpoint_colour(u16(high) * 256).blue == 0 by bits
  claim endpoint_colour(endpoint_from(low, high)).red
    == endpoint_colour(u16(high) * 256).red by bits
  claim endpoint_colour(endpoint_from(low, high)).blue == endpoint_colour(u16(low)).blue by bits
  claim endpoint_colour(endpoint_from(low, high)).green
    == endpoint_colour(u16(low)).green + endpoint_colour(u16(high) * 256).green by bits
}

type Thirds = Int where 0 <= it <= 765

// What the parts lose by rounding down is too little to change how their sum rounds, and no channel
// carries into the next.
proof fn fields_round(reds: [Thirds; 2], greens: [Thirds; 4], blues: [Thirds; 2], sum: u64) {
  require reds[0] + reds[1] <= 765,
    greens[0] + greens[1] + greens[2] + greens[3] <= 765,
    blues[0] + blues[1] <= 765
  require sum
    == to_fields(0, greens[0], blues[0])
      + to_fields(reds[0], greens[1], 0)
      + to_fields(0, greens[2], blues[1])
      + to_fields(reds[1], greens[3], 0)
      + half_in_each
  claim from_fields(sum).red == (reds[0] + reds[1] + 1) / 3
  claim from_fields(sum).green == (greens[0] + greens[1] + greens[2] + greens[3] + 1) / 3
  claim from_fields(sum).blue == (blues[0] + blues[1] + 1) / 3
}

proof fn parts_add_up(index: BlendIndex, a: u8, b: u8, c: u8, d: u8, sum: u64) {
  require sum == Int(part(index, 0, a)) + part(index, 1, b) + part(index, 2, c) + part(index, 3, d)
  claim from_fields(sum)
    == Endpoints { start: endpoint_from(a, b), end: endpoint_from(c, d) }.colour(index)

  bytes_add_up(a, b)
  bytes_add_up(c, d)
  (start_low, start_high) = (endpoint_colour(u16(a)), endpoint_colour(u16(b) * 256))
  (end_low, end_high) = (endpoint_colour(u16(c)), endpoint_colour(u16(d) * 256))
  rest = 3 - index
  fields_round(
    [rest * start_high.red, index * end_high.red],
    [
      rest * start_low.green,
      rest * start_high.green,
      index * end_low.green,
      index * end_high.green,
    ],
    [rest * start_low.blue, index * end_low.blue],
    sum,
  )
}
