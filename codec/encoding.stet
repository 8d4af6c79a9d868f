// Encodes a map's tiles a row at a time: in strips as far as they go, and then one by one.

import ./block { Block, same_pixels }
import ./image { Colour, Side, black }
import ./levels { level_tiles, row_bytes, tiles_along }
import ./refit { fit_tile, is_no_worse_than_guess }
import ./strip/pixels { Strip }
import ./strip/refits { fit_strip }
import ./strip/vectors { Row, lanes, strip_width }
import ./tile { Tile, tile_bytes, tile_side }

// Whether a word stands for the pixels at its own place in a map, no worse than its first guess.
pub spec fn is_fitted(
  word: u64,
  width: Side,
  height: Side,
  column: Int,
  row: Int,
  colour_at: pure fn(Int, Int) -> Colour,
) -> Bool {
  opaque

  every pixels: Block {
    if is_block_at(pixels, width, height, column, row, colour_at) {
      is_no_worse_than_guess(pixels, Tile.from_word(word))
    }
  }
}

// Whether these are the pixels of one tile of a map.
pub spec fn is_block_at(
  pixels: Block,
  width: Side,
  height: Side,
  column: Int,
  row: Int,
  colour_at: pure fn(Int, Int) -> Colour,
) -> Bool {
  0 <= column < tiles_along(width) and 0 <= row < tiles_along(height) and every slot in 0..16 {
    (x, y) = (4 * column + slot % 4, 4 * row + slot / 4)
    if x < width and y < height {
      pixels.is_inside[slot] and pixels.colour(slot) == colour_at(x, y)
    } else {
      not pixels.is_inside[slot] and pixels.colour(slot) == black
    }
  }
}

// Encodes a map without levels, on all cores. bands.stet does that for a map with them.
pub inline fn encode_tiles(
  edit tiles: [u8],
  width: Side,
  height: Side,
  colour_at: pure fn(Int, Int) -> Colour,
) {
  require tiles.size == level_tiles(width, height) * tile_bytes
  claim every row in 0..tiles_along(height) {
    every column in 0..tiles_along(width) {
      word = tiles.load_le64(8 * (row * tiles_along(width) + column))
      is_fitted(word, width, height, column, row, colour_at)
    }
  }

  row_size = row_bytes(width)
  tiles.parallel_chunks(row_size, (offset, edit part) => {
    invariant every row in 0..tiles_along(height) {
      every column in 0..tiles_along(width) {
        if row * row_size < offset {
          word = tiles.load_le64(row * row_size + 8 * column)
          is_fitted(word, width, height, column, row, colour_at)
        }
      }
    }

    encode_row(edit part, width, height, offset / row_size, colour_at)
  })
}

pub inline fn encode_row(
  edit tiles: [u8],
  width: Side,
  height: Side,
  row: Int,
  colour_at: pure fn(Int, Int) -> Colour,
) {
  require 0 <= row < tiles_along(height), tiles.size == row_bytes(width)
  claim every column in 0..tiles_along(width) {
    is_fitted(tiles.load_le64(8 * column), width, height, column, row, colour_at)
  }

  strip_count = if height - row * tile_side >= tile_side { width / strip_width } else { 0 }
  if strip_count > 0 {
    var strip = Strip()
    for number in 0..strip_count {
      invariant every column in 0..16 * number {
        is_fitted(tiles.load_le64(8 * column), width, height, column, row, colour_at)
      }

      words = fit_strip_at(edit strip, width, height, number, row, colour_at)
      store_strip(edit tiles, number, words)
    }
  }

  // The few tiles at the edges that don't make up a strip are fitted one at a time.
  for column in strip_count * lanes..tiles_along(width) {
    invariant every done in 0..column {
      is_fitted(tiles.load_le64(8 * done), width, height, done, row, colour_at)
    }

    store_tile(edit tiles, column, fit_tile_at(width, height, column, row, colour_at))
  }
}

// `strip` is only scratch space.
inline fn fit_strip_at(
  edit strip: Strip,
  width: Side,
  height: Side,
  number: Size,
  row: Size,
  colour_at: pure fn(Int, Int) -> Colour,
) -> Row<u64> {
  require (number + 1) * strip_width <= width, (row + 1) * tile_side <= height
  claim every column in 16 * number..16 * number + 16 {
    is_fitted(result[column - 16 * number], width, height, column, row, colour_at)
  }

  (left, top) = (number * strip_width, row * tile_side)
  strip.load((across, down) => colour_at(left + across, top + down))
  prove every lane in 0..16 {
    every pixels: Block {
      if is_block_at(pixels, width, height, 16 * number + lane, row, colour_at) {
        strip.block(lane) == pixels
      }
    }
  } by {
    prove every slot in 0..16 {
      pixels.is_inside[slot] and pixels.colour(slot) == strip.colour(lane, slot)
    }

    same_pixels(strip.block(lane), pixels)
  }

  fit_strip(strip)
}

inline fn fit_tile_at(
  width: Side,
  height: Side,
  column: Int,
  row: Int,
  colour_at: pure fn(Int, Int) -> Colour,
) -> u64 {
  require 0 <= column < tiles_along(width), 0 <= row < tiles_along(height)
  claim is_fitted(result, width, height, column, row, colour_at)

  (left, top) = (column * tile_side, row * tile_side)
  (columns, rows) = (min(tile_side, width - left), min(tile_side, height - top))
  block = Block(columns, rows, (across, down) => colour_at(left + across, top + down))
  prove every pixels: Block {
    if is_block_at(pixels, width, height, column, row, colour_at) { block == pixels }
  } by {
    prove every slot in 0..16 {
      block.is_inside[slot] == pixels.is_inside[slot] and block.colour(slot) == pixels.colour(slot)
    }

    same_pixels(block, pixels)
  }

  fit_tile(block).word()
}

inline fn store_strip(edit tiles: [u8], number: Size, words: Row<u64>) {
  require (number + 1) * lanes * tile_bytes <= tiles.size
  claim every column in 0..16 * number {
    tiles.load_le64(8 * column) == (old tiles).load_le64(8 * column)
  }

  claim every column in 16 * number..16 * number + 16 {
    tiles.load_le64(8 * column) == words[column - 16 * number]
  }

  edit part = tiles.chunk(number, lanes * tile_bytes)
  for lane, word in words { store_tile(edit part, lane, word) }
}

inline fn store_tile(edit tiles: [u8], column: Size, word: u64) {
  require (column + 1) * tile_bytes <= tiles.size
  claim tiles.load_le64(8 * column) == word
  claim every done in 0..column { tiles.load_le64(8 * done) == (old tiles).load_le64(8 * done) }

  tiles.store_le64(column * tile_bytes, word)
}
