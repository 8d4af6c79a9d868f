// A stored map is a header, and then its tiles, row by row from the top left:
//
//   7 bytes  "tiletex"
//   1 byte   the format's version, which is 1, or 2 for a map with levels
//   4 bytes  the width in pixels, which is at least 1
//   4 bytes  the height, likewise
//   8 bytes  for each tile, whether it's whole or hangs over the right or bottom edge
//
// In version 2, the tiles of each smaller level follow, largest first, with nothing between them.
// levels.stet gives their sizes.
//
// Numbers and tiles are little-endian. The header is as long as two tiles, so that in an aligned
// buffer no tile crosses a cache line.

import ./image { Side }
import ./levels {
  LevelCount, count_levels, level_tiles, next_height, next_width, smaller_bytes, smaller_levels,
}
import ./tile { tile_bytes }

pub const header_bytes = 16
const magic = "tiletex"
const plain_version: u8 = 1
const levels_version: u8 = 2

pub data Header { width: Side, height: Side, has_levels: Bool }

pub type Malformed =
  | short_header
  | wrong_magic
  | unknown_version(u8)
  | no_pixels
  | missing_tiles
  | trailing_bytes

pub Malformed is Shown {
  fn text(self) -> Text {
    match self {
      :short_header => "the data is too short to hold a header"
      :wrong_magic => "the data isn't a tiletex map"
      :unknown_version(found) =>
        "the map has version {found}, not {plain_version} or {levels_version}"
      :no_pixels => "the map's width or height is 0"
      :missing_tiles => "the data is too short for the map's width and height"
      :trailing_bytes => "there's more data after the map's last tile"
    }
  }
}

pub fn Header.level_count(self) -> LevelCount {
  if @has_levels { count_levels(@width, @height) } else { 1 }
}

// How many tiles there are in all the levels.
pub inline fn Header.tile_count(self) -> Int {
  smaller = if @has_levels { smaller_tile_count(@width, @height) } else { 0 }
  level_tiles(@width, @height) + smaller
}

fn smaller_tile_count(width: Side, height: Side) -> Int {
  claim 8 * result == smaller_bytes(width, height)

  var across: Side = width, down: Side = height, count = 0
  for level in 1..count_levels(width, height) {
    invariant 8 * count + smaller_bytes(across, down) == smaller_bytes(width, height)
    invariant level + smaller_levels(across, down) == count_levels(width, height)

    (across, down) = (next_width(across), next_height(down))
    count += level_tiles(across, down)
  }

  count
}

// Reads a stored map's header, and checks it against the length of the whole map.
pub inline fn Header.read(stored: [u8]) -> Header fails Malformed {
  if stored.size < header_bytes { fail :short_header }
  if not stored.starts_with(magic) { fail :wrong_magic }
  version = stored[7]
  if version != plain_version and version != levels_version { fail :unknown_version(version) }

  width = Side.of(stored.load_le32(8)) else fail :no_pixels
  height = Side.of(stored.load_le32(12)) else fail :no_pixels
  header = Header { width, height, has_levels: version == levels_version }

  // This divides first, since the largest header asks for more bytes than an Int can count.
  room = stored.size - header_bytes
  if header.tile_count() > room / tile_bytes { fail :missing_tiles }
  if header.tile_count() * tile_bytes < room { fail :trailing_bytes }
  header
}

pub fn Header.write(self, edit stored: [u8]) {
  require stored.size >= header_bytes
  claim stored.starts_with("tiletex") and stored[7] == if @has_levels { 2 } else { 1 }
  claim stored.load_le32(8) == @width and stored.load_le32(12) == @height

  stored[..7].copy_from(magic)
  stored[7] = if @has_levels { levels_version } else { plain_version }
  stored.store_le32(8, u32(@width))
  stored.store_le32(12, u32(@height))
}
