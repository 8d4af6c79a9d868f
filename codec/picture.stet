// A level's whole uncompressed image, which proofs describe and the encoder never holds.

import ./block { block_in, pixel_or_black }
import ./encoding { is_block_at, is_fitted }
import ./image { Colour, Image, Side, black, max_pixels }
import ./levels { tiles_along }

pub spec data Picture { width: Side, height: Side, rows: List<List<Colour>> }
  where width * height <= max_pixels

pub spec fn Picture.at(self, x: Int, y: Int) -> Colour {
  opaque

  if 0 <= y < @rows.size and 0 <= x < @rows[y].size { @rows[y][x] } else { black }
}

pub spec fn Picture.is_given_by(
  self,
  width: Side,
  height: Side,
  colour_at: pure fn(Int, Int) -> Colour,
) -> Bool {
  @width == width and @height == height and @has_rows(0, height, colour_at)
}

pub spec fn Picture.has_rows(
  self,
  top: Size,
  bottom: Size,
  colour_at: pure fn(Int, Int) -> Colour,
) -> Bool {
  opaque

  // With ranges here, the prover can't tell that x and y fit `colour_at`'s parameters.
  every y: u32 {
    every x: u32 {
      if top <= y < bottom and x < @width { @at(x, y) == colour_at(x, y) }
    }
  }
}

pub spec fn picture_of(
  width: Side,
  height: Side,
  colour_at: pure fn(Int, Int) -> Colour,
) -> Picture {
  opaque

  require width * height <= max_pixels
  claim result.is_given_by(width, height, colour_at)

  lines = range_list(0, height).map(y => range_list(0, width).map(x => colour_at(x, y)))
  Picture { width, height, rows: lines }
}

pub spec fn picture_in(source: Image) -> Picture {
  opaque

  claim result.is_given_by(source.width, source.height, (x, y) => source.pixel(x, y))

  picture_of(source.width, source.height, (x, y) => pixel_or_black(source, x, y))
}

pub spec fn Picture.tile_count(self) -> Int { tiles_along(@width) * tiles_along(@height) }

// Whether these are all of its tiles, and the first `count` are no worse than their first guesses.
pub spec fn Picture.is_encoded(self, tiles: [u8], count: Int) -> Bool {
  opaque

  count <= @tile_count()
    and tiles.size == 8 * @tile_count()
    and every number in 0..count { @is_tile(tiles.load_le64(8 * number), number) }
}

pub spec fn Picture.is_tile(self, word: u64, number: Int) -> Bool {
  opaque

  across = tiles_along(@width)
  is_fitted(word, @width, @height, number % across, number / across, (x, y) => @at(x, y))
}

// An image and the function that reads it have the same pixels, as a whole and in each tile.
pub proof fn image_gives_its_pixels(source: Image) {
  claim picture_in(source).is_given_by(source.width, source.height, (x, y) => source.pixel(x, y))
  claim every row in 0..source.height.ceil_div(4) {
    every column in 0..source.width.ceil_div(4) {
      is_block_at(
        block_in(source, column, row),
        source.width,
        source.height,
        column,
        row,
        (x, y) => source.pixel(x, y),
      )
    }
  }
}
