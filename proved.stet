// What's proved of a whole round trip, through the calls that a user makes.

import ./codec/block { block_in, squared_error }
import ./codec/guess { first_guess }
import ./codec/tile { Tile }
import ./tiletex { Image, Texture, encode, open }

// What `encode` writes is never refused.
pub proof fn encoded_map_opens(source: Image) {
  claim open(encode(source)).width == source.width and open(encode(source)).height == source.height
}

// No tile comes back with more error than its first guess had.
pub proof fn refitting_adds_no_error(source: Image, column: Size, row: Size) {
  require 4 * column < source.width, 4 * row < source.height

  spec pixels = block_in(source, column, row)
  claim tile_error(source, open(encode(source)), column, row)
    <= pixels.least_error(first_guess(pixels))

  stored = encode(source)
  map = open(stored)
  tile = Tile.from_word(stored.load_le64(16 + 8 * (row * source.width.ceil_div(4) + column)))
  prove every slot in 0..16 {
    pixel_error(source, map, 4 * column + slot % 4, 4 * row + slot / 4)
      == pixels.pixel_error(tile, slot)
  }

  prove tile_error(source, map, column, row) == pixels.error(tile)
}

spec fn tile_error(source: Image, map: Texture, column: Int, row: Int) -> Int {
  range_list(0, 16).sum(slot => pixel_error(source, map, 4 * column + slot % 4, 4 * row + slot / 4))
}

spec fn pixel_error(source: Image, map: Texture, x: Int, y: Int) -> Int {
  is_inside = 0 <= x < min(source.width, map.width) and 0 <= y < min(source.height, map.height)
  if is_inside { squared_error(source.pixel(x, y), map.pixel(x, y)) } else { 0 }
}
