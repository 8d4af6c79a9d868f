// Texture's private methods, which step through a map's levels and find its pixels.

part of tiletex

// The level that `all_tiles` starts with, as a map without levels. Its callers fill in the count,
// since that would take a `proved require` here, which an importer's `must not panic` can't use.
inline fn first_level(width: Side, height: Side, all_tiles: [u8]) -> Texture {
  require all_tiles.size >= level_tiles(width, height) * tile_bytes

  Texture {
    width,
    height,
    level_count: 1,
    tiles: all_tiles[..level_bytes(width, height)],
    all_tiles,
    columns: Ruler(width),
    rows: Ruler(height),
  }
}

inline fn Texture.next_level(self) -> Texture {
  require @level_count > 1

  next = first_level(next_width(@width), next_height(@height), @all_tiles[@tiles.size..])
  Texture { ..next, level_count: @level_count - 1 }
}

// The plain way to find `nearest`, which also handles the far edges.
fn Texture.nearest_anywhere(self, u: F64, v: F64) -> Colour {
  @pixel(address.column_at(u, @width), address.row_at(v, @height))
}

// The plain way to find `bilinear`, which also handles the seam and the poles.
fn Texture.bilinear_anywhere(self, u: F64, v: F64) -> Colour {
  require u.is_finite(), v.is_finite()

  columns = address.columns_around(u, @width)
  rows = address.rows_around(v, @height)
  corners = [
    @pixel(columns.first, rows.first),
    @pixel(columns.second, rows.first),
    @pixel(columns.first, rows.second),
    @pixel(columns.second, rows.second),
  ]

  corner_mix.mix_colours(corners, columns.weight, rows.weight)
}

// The quick way, for a point that lies between four pixels' centres, with no seam or pole near.
// `across` and `down` are measured from the first pixel's centre, in 256ths of a pixel.
inline fn Texture.bilinear_inside(self, across: Int, down: Int) -> Colour {
  require 0 <= across < (@width - 1) * full_weight, 0 <= down < (@height - 1) * full_weight
  claim result == corner_mix.mix_colours(
    @stored_corners(across >> weight_bits, down >> weight_bits),
    across & 255,
    down & 255,
  )

  (x, y) = (across >> weight_bits, down >> weight_bits)
  @prefetch_below(x, y)
  words = [@word_at(x, y), @word_at(x + 1, y), @word_at(x, y + 1), @word_at(x + 1, y + 1)]
  prove corner_mix.corner_colours(words, slot_of(x, y)) == @stored_corners(x, y)
  corner_mix.mix_tiles(words, slot_of(x, y), across & (full_weight - 1), down & (full_weight - 1))
}

inline fn Texture.word_at(self, x: Int, y: Int) -> u64 {
  require 0 <= x < @width, 0 <= y < @height

  @tiles.load_le64(@tile_offset(x, y))
}

// A renderer usually works down the map, so it soon needs the tiles a few rows below this pixel.
inline fn Texture.prefetch_below(self, x: Int, y: Int) {
  require 0 <= x < @width, 0 <= y < @height

  @tiles.prefetch(@tile_offset(x, y) + 3 * row_bytes(@width))
}

// Where a pixel's tile is. A division by tile_side would spend several instructions on the sign.
inline fn Texture.tile_offset(self, x: Int, y: Int) -> Int {
  require 0 <= x < @width, 0 <= y < @height
  claim Tile.from_word(@tiles.load_le64(result)).colour(y % 4 * 4 + x % 4) == @stored_colour(x, y)

  prove y >> 2 == y / 4 and x >> 2 == x / 4 and tiles_along(@width) == @width.ceil_div(4)
  ((y >> 2) * tiles_along(@width) + (x >> 2)) * tile_bytes
}

inline fn slot_of(x: Int, y: Int) -> Slot { (y & 3) * tile_side + (x & 3) }

// The rest is for proofs.

spec fn Texture.stored_colour(self, x: Int, y: Int) -> Colour {
  require 0 <= x < @width, 0 <= y < @height

  format.stored_colour(@tiles, @width, x, y)
}

spec fn Texture.stored_corners(self, x: Int, y: Int) -> [Colour; 4] {
  require 0 <= x < @width - 1, 0 <= y < @height - 1

  [
    @stored_colour(x, y),
    @stored_colour(x + 1, y),
    @stored_colour(x, y + 1),
    @stored_colour(x + 1, y + 1),
  ]
}

proof fn both_ways_mix_alike(map: Texture, u: F64, v: F64, across: Int, down: Int) {
  require u.is_finite(), v.is_finite()
  require map.columns.offset(address.fraction(u)) == across, map.rows.offset(v) == down

  spec x = across >> weight_bits
  spec y = down >> weight_bits
  claim map.bilinear_anywhere(u, v)
    == corner_mix.mix_colours(map.stored_corners(x, y), across & 255, down & 255)

  // Both rulers answered, so the plain way finds the same neighbours, with no seam or pole between.
  address.ruler_agrees(map.width, address.fraction(u))
  address.ruler_agrees(map.height, v)
  prove address.columns_around(u, map.width)
    == address.Neighbours { first: x, second: x + 1, weight: across & 255 }
  prove address.rows_around(v, map.height)
    == address.Neighbours { first: y, second: y + 1, weight: down & 255 }
}
