// Decodes a map's tiles a row at a time: in strips as far as they go, and then one by one.

import ./block { Extent }
import ./format { stored_colour }
import ./image { Colour, Side, black }
import ./levels { level_tiles, row_bytes, tiles_along }
import ./strip/decoding as strip { decode_strip }
import ./strip/vectors { lanes, strip_width }
import ./tile { Tile, tile_bytes, tile_side }

// Returns all of one level's pixels, which it decodes on all cores.
pub fn decode_tiles(tiles: [u8], width: Side, height: Side) -> List<Colour> {
  require tiles.size == level_tiles(width, height) * tile_bytes
  claim result.size == width * height
  claim every y in 0..height {
    every x in 0..width { result[y * width + x] == stored_colour(tiles, width, x, y) }
  }

  var pixels = List.filled(width * height, black)
  row_pixels = tile_side * width
  pixels.parallel_chunks(row_pixels, (offset, edit part) => {
    invariant every y in 0..height {
      every x in 0..width {
        if y / 4 * row_pixels < offset {
          pixels[y * width + x] == stored_colour(tiles, width, x, y)
        }
      }
    }

    row = offset / row_pixels
    lines = min(tile_side, height - row * tile_side)
    decode_row(tiles.chunk(row, row_bytes(width)), edit part, width, lines)
    proof row_reads_as_a_map(tiles, width, row)
  })

  pixels
}

// A row of tiles holds four lines of pixels, or fewer at the bottom of a map.
fn decode_row(tiles: [u8], edit pixels: [Colour], width: Side, lines: Extent) {
  require tiles.size == row_bytes(width), pixels.size == lines * width
  claim is_decoded(tiles, pixels, width, lines, width)

  strip_count = if lines == tile_side { width / strip_width } else { 0 }
  for number in 0..strip_count {
    invariant is_decoded(tiles, pixels, width, lines, 64 * number)

    decode_strip_at(tiles, edit pixels, width, number)
  }

  for column in strip_count * lanes..tiles_along(width) {
    invariant is_decoded(tiles, pixels, width, lines, min(4 * column, width))

    decode_tile_at(tiles, edit pixels, width, lines, column)
  }
}

inline fn decode_strip_at(tiles: [u8], edit pixels: [Colour], width: Side, number: Size) {
  require tiles.size == row_bytes(width), pixels.size == tile_side * width
  require (number + 1) * strip_width <= width
  claim if is_decoded(tiles, old pixels, width, 4, 64 * number) {
    is_decoded(tiles, pixels, width, 4, 64 * number + 64)
  }

  decode_strip(tiles.chunk(number, lanes * tile_bytes), edit pixels[number * strip_width..], width)
}

inline fn decode_tile_at(
  tiles: [u8],
  edit pixels: [Colour],
  width: Side,
  lines: Extent,
  column: Size,
) {
  require tiles.size == row_bytes(width), pixels.size == lines * width, column < tiles_along(width)
  claim if is_decoded(tiles, old pixels, width, lines, 4 * column) {
    is_decoded(tiles, pixels, width, lines, min(4 * column + 4, width))
  }

  stored = Tile.from_word(tiles.load_le64(column * tile_bytes))
  palette = stored.endpoints.palette()
  left = column * tile_side
  columns = min(tile_side, width - left)
  for down in 0..lines {
    invariant every y in 0..lines {
      every x in 0..left { pixels[y * width + x] == (old pixels)[y * width + x] }
    }

    invariant every y in 0..down {
      every x in left..left + columns { pixels[y * width + x] == stored_colour(tiles, width, x, y) }
    }

    edit line = pixels.chunk(down, width)
    decode_line(stored, palette, down, edit line[left..left + columns])
  }
}

inline fn decode_line(stored: Tile, palette: [Colour; 4], down: Size, edit line: [Colour]) {
  require down < tile_side, line.size <= tile_side
  claim every across in 0..line.size { line[across] == palette[stored.index(4 * down + across)] }

  for across in 0..line.size {
    line[across] = palette[stored.index(down * tile_side + across)]
  }
}

// Whether each of a row's lines is right, up to a column.
spec fn is_decoded(
  tiles: [u8],
  pixels: [Colour],
  width: Side,
  lines: Extent,
  columns: Int,
) -> Bool {
  tiles.size == 8 * width.ceil_div(4)
    and pixels.size == lines * width
    and columns <= width
    and every down in 0..lines {
      every x in 0..columns {
        pixels[down * width + x] == stored_colour(tiles, width, x, down)
      }
    }
}

proof fn row_reads_as_a_map(tiles: [u8], width: Side, row: Size) {
  require (row + 1) * row_bytes(width) <= tiles.size

  spec alone = tiles.chunk(row, row_bytes(width))
  claim every y in 4 * row..4 * row + 4 {
    every x in 0..width {
      stored_colour(tiles, width, x, y) == stored_colour(alone, width, x, y - 4 * row)
    }
  }
}
