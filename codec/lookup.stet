// Reads one pixel of a stored tile. It's `Tile.colour` by table lookups, which leave so few
// instructions waiting for the tile that the processor can fetch several scattered ones at once.

import ./image { Colour }
import ./tile { BlendIndex, Slot, Tile, endpoint_colour, tile_bytes }

// What a bit of an endpoint adds to a blend doesn't depend on the other bits. So a blend is a sum
// of four parts, which this gives for each index, each byte of the endpoints, and that byte's
// value.
//
// A part has all three channels in fixed point, with just enough places that the sum rounds as the
// exact blend does. From the top, red has 8 + 2 bits, green 8 + 4 and blue 8 + 2.
const parts = all_parts()
const half_in_each: u32 = (1 << 23) | (1 << 13) | (1 << 1)

pub inline fn stored_colour(stored: [u8], slot: Slot) -> Colour {
  require stored.size == tile_bytes
  tested claim result == Tile.from_word(stored.load_le64(0)).colour(slot)

  [start_low, start_high, end_low, end_high] = parts[Int((stored.load_le32(4) >> (2 * slot)) & 3)]
  sum = u64(start_low[stored[0]]) + start_high[stored[1]] + end_low[stored[2]] + end_high[stored[3]]
  Colour(u8.wrap(sum >> 24), u8.wrap(sum >> 14), u8.wrap(sum >> 2))
}

fn all_parts() -> [[[u32; 256]; 4]; 4] {
  var table = [[[u32(0); 256]; 4]; 4]
  for index in 0..4 {
    for byte in 0..256 {
      table[index][0][byte] = part(u16(byte), 3 - index) + half_in_each
      table[index][1][byte] = part(u16(byte << 8), 3 - index)
      table[index][2][byte] = part(u16(byte), index)
      table[index][3][byte] = part(u16(byte << 8), index)
    }
  }

  table
}

fn part(endpoint: u16, thirds: BlendIndex) -> u32 {
  Colour { red, green, blue } = endpoint_colour(endpoint)
  u32(((4 * thirds * red / 3) << 22) | ((16 * thirds * green / 3) << 10) | (4 * thirds * blue / 3))
}
