// Why each pixel picks the colour that a plain reading of its tile gives.

part of decoding

spec fn is_spread_palette(palette: [Line<u8>; 4], endpoints: Row<u32>, channel: Channel) -> Bool {
  every index in 0..4 {
    every x in 0..64 {
      palette[index][x] == blend_of(endpoints[x / 4], index, channel)
    }
  }
}

proof fn pixel_is_picked(
  tiles: [u8],
  palettes: [[Line<u8>; 4]; 3],
  endpoints: Row<u32>,
  bits: Line<u8>,
  x: Int,
  down: Int,
) {
  require tiles.size == 128, 0 <= x < 64, 0 <= down < 4
  require every channel in 0..3 { is_spread_palette(palettes[channel], endpoints, channel) }
  require endpoints[x / 4] == u32.wrap(tiles.load_le64(x / 4 * 8))
  require bits[x] == u8.wrap(u32(tiles.load_le64(x / 4 * 8) >> 32) >> (8 * down))
  claim Colour(pick(palettes[0], bits, x), pick(palettes[1], bits, x), pick(palettes[2], bits, x))
    == strip_colour(tiles, x, down)

  word = tiles.load_le64(x / 4 * 8)
  index = Tile.from_word(word).index(4 * down + x % 4)
  index_is_in_byte(word, x % 4, down)
  prove every channel in 0..3 {
    pick(palettes[channel], bits, x) == blend_of(u32.wrap(word), index, channel)
  }

  prove Tile.from_word(word).endpoints.start == u16.wrap(u32.wrap(word))
    and Tile.from_word(word).endpoints.end == u32.wrap(word) >> 16 by bits
}

proof fn index_is_in_byte(word: u64, across: Int, down: Int) {
  require 0 <= across < 4, 0 <= down < 4
  claim (u8.wrap(u32(word >> 32) >> (8 * down)) >> (2 * across)) & 3
    == Tile.from_word(word).index(4 * down + across) by bits
}
