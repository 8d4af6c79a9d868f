// Encodes all of a map's levels in one pass from top to bottom. A level is made from the
// uncompressed pixels of the one before, and even level 1 is larger than the whole result. So each
// holds only a band of its rows, which moves down as the level before supplies more.

import ./header { tiles_along }
import ./image { Colour, Side, black, max_pixels }
import ./levels { count_levels, next_height, next_width }
import ./rows { encode_row }
import ./shrink { shrunk_pixel }
import ./tile { tile_bytes, tile_side }

// How many of level 0's rows to take at a time. Half a million pixels make about 2 MB of bands, and
// even the widest map gets a few rows of tiles to share among cores.
pub fn rows_per_step(width: Side) -> Size { max((1 << 19) / width, 4 * tile_side) }

// The bytes are the same for any `step`.
pub fn encode_levels(
  edit tiles: [u8],
  width: Side,
  height: Side,
  step: Size,
  colour_at: pure fn(Int, Int) -> Colour,
) {
  require width * height <= max_pixels, step > 0

  var bands = empty_bands(width, height)
  while bands[0].bottom < height {
    bands[0].advance(edit tiles, min(bands[0].bottom + step, height), colour_at)
    for level in 1..bands.size { bands[level].follow(edit tiles, bands[level - 1]) }
  }
}

// The rows of a level from `top` up to `bottom`. The level's tiles begin at the byte `start`.
type Band {
  width: Side,
  height: Side,
  start: Size,
  top: Size = 0,
  bottom: Size = 0,
  pixels: List<Colour> = [],
} where top <= bottom <= height, width * height <= max_pixels

// A row of tiles needs four rows, and a row of the next level needs up to three. So whichever of
// those a band can't finish yet, it needs at most its last three rows for.
const kept_rows = tile_side - 1

fn empty_bands(width: Side, height: Side) -> List<Band> {
  var bands: List<Band> = [Band { width, height, start: 0 }]
  for level in 1..count_levels(width, height) {
    above = bands[level - 1]
    bands.push(Band {
      width: next_width(above.width),
      height: next_height(above.height),
      start: above.row_start(tiles_along(above.height)),
    })
  }

  bands
}

// Moves down as far as the band of the level before allows.
fn Band.follow(edit self, edit tiles: [u8], larger: Band) {
  // Row y covers nothing below row 2y + 2 there.
  bottom = if larger.bottom == larger.height { @height } else { (larger.bottom - 1) / 2 }
  @advance(edit tiles, bottom, (x, y) => {
    shrunk_pixel(larger.width, larger.height, x, y, (across, down) => larger.pixel(across, down))
  })
}

// Takes in the rows up to `bottom`, and stores each row of tiles that they finish.
fn Band.advance(edit self, edit tiles: [u8], bottom: Size, colour_at: pure fn(Int, Int) -> Colour) {
  require @bottom <= bottom <= @height

  first = @finished_rows()
  @load(bottom, colour_at)
  @encode(edit tiles[@row_start(first)..@row_start(@finished_rows())], first)
}

fn Band.load(edit self, bottom: Size, colour_at: pure fn(Int, Int) -> Colour) {
  require @bottom <= bottom <= @height

  (width, first, top) = (@width, @bottom, max(@top, @bottom - kept_rows))
  @pixels.copy_items((top - @top) * width, 0, (first - top) * width)
  @pixels.grow_to((bottom - top) * width, black)
  @bottom = bottom
  @top = top
  edit fresh = @pixels[(first - top) * width..(bottom - top) * width]
  fresh.parallel_chunks(width, (offset, edit line) => {
    y = first + offset / width
    for x in 0..width { line[x] = colour_at(x, y) }
  })
}

fn Band.encode(self, edit tiles: [u8], first_row: Size) {
  row_bytes = tiles_along(@width) * tile_bytes
  tiles.parallel_chunks(row_bytes, (offset, edit part) => {
    encode_row(edit part, @width, @height, first_row + offset / row_bytes, (x, y) => @pixel(x, y))
  })
}

// How many rows of tiles have had all their pixels.
fn Band.finished_rows(self) -> Size {
  if @bottom == @height { tiles_along(@height) } else { @bottom / tile_side }
}

fn Band.row_start(self, row: Size) -> Int { @start + row * tiles_along(@width) * tile_bytes }

inline fn Band.pixel(self, x: Int, y: Int) -> Colour {
  require 0 <= x < @width, @top <= y < @bottom

  @pixels[(y - @top) * @width + x]
}
