// The format's rules, in its own numbers, for claims to check the code against. They look like
// copies of that code on purpose: if either called the other, one slip would change both.
// levels.stet has the rules for the sizes of levels.

import ./image { Colour, Side }
import ./levels { smaller_bytes }
import ./tile { Tile }

// Whether the data has a good header, and the length that it asks for.
pub spec fn adds_up(stored: [u8]) -> Bool {
  if stored.size < 16 or not stored.starts_with("tiletex") or not (1 <= stored[7] <= 2) {
    return false
  }

  width = Int(stored.load_le32(8))
  height = Int(stored.load_le32(12))
  width > 0 and height > 0 and stored.size == stored_size(width, height, stored[7] == 2)
}

pub spec fn stored_size(width: Side, height: Side, has_levels: Bool) -> Int {
  smaller = if has_levels { smaller_bytes(width, height) } else { 0 }
  16 + 8 * width.ceil_div(4) * height.ceil_div(4) + smaller
}

// A pixel's colour, by a plain reading of its tile.
pub spec fn stored_colour(tiles: [u8], width: Side, x: Int, y: Int) -> Colour {
  require 0 <= x < width, 0 <= y, (y / 4 + 1) * width.ceil_div(4) * 8 <= tiles.size

  word = tiles.load_le64((y / 4 * width.ceil_div(4) + x / 4) * 8)
  Tile.from_word(word).colour(y % 4 * 4 + x % 4)
}
