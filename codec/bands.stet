// Encodes all of a map's levels in one pass from top to bottom. A level is made from the
// uncompressed pixels of the one before, and even level 1 is larger than the whole result. So each
// holds only a band of its rows, which moves down as the level before supplies more.

part proofs/bands

import parallel
import ./encoding { encode_row }
import ./image { Colour, Side, black, max_pixels }
import ./levels {
  count_levels, level_bytes, level_height, level_start, level_width, next_height, next_width,
  row_bytes, smaller_bytes, smaller_levels, tiles_along,
}
import ./picture { Picture }
import ./shrink { level_picture, shrunk, shrunk_at, shrunk_pixel }
import ./tile { tile_side }

// How many of level 0's rows to take at a time. Half a million pixels make about 2 MB of bands, and
// even the widest map gets a few rows of tiles to share among cores.
pub fn rows_per_step(width: Side) -> Size { max((1 << 19) / width, 4 * tile_side) }

// The bytes are the same for any `step`.
pub fn encode_levels(
  edit tiles: [u8],
  width: Side,
  height: Side,
  step: Size,
  colour_at: pure fn(Int, Int) -> Colour,
) {
  require width * height <= max_pixels, step > 0
  proved require tiles.size
    == 8 * tiles_along(width) * tiles_along(height) + smaller_bytes(width, height)

  claim every source: Picture {
    if source.is_given_by(width, height, colour_at) {
      every level in 0..count_levels(width, height) { holds_level(tiles, source, level) }
    }
  }

  var bands = empty_bands(width, height)
  proof start_right(bands, width, height, tiles)
  while bands[0].bottom < height {
    decreases height - bands[0].bottom
    invariant are_laid_out(bands, width, height, tiles.size) and keep_up(bands, 0)
    invariant every source: Picture {
      if source.is_given_by(width, height, colour_at) { are_right(bands, source, tiles) }
    }

    spec (was, before) = (bands, tiles)
    bands[0].advance(edit tiles, min(bands[0].bottom + step, height), colour_at)
    proof stay_laid_out(was, bands, width, height, before, tiles, 0)
    prove every source: Picture {
      if source.is_given_by(width, height, colour_at) { are_right(bands, source, tiles) }
    } by {
      prove was[0].is_right(source, before)
      prove bands[0].is_right(source, tiles)
      stay_right(was, bands, source, before, tiles, 0)
    }

    follow_first(edit bands, edit tiles)
  }

  proof end_right(bands, width, height, tiles)
}

// Whether a level's tiles are in their place, and each is no worse than its first guess.
pub spec fn holds_level(tiles: [u8], source: Picture, level: Int) -> Bool {
  opaque

  (whole, start) = (level_picture(source, level), level_start(source.width, source.height, level))
  end = start + 8 * whole.tile_count()
  end <= tiles.size and whole.is_encoded(tiles[start..end], whole.tile_count())
}

// Passes level 0's new rows down through the other levels.
fn follow_first(edit bands: [Band], edit tiles: [u8]) {
  proved require bands.size > 0
  spec width = (old bands)[0].width
  spec height = (old bands)[0].height
  proved require are_laid_out(bands, bands[0].width, bands[0].height, tiles.size), keep_up(bands, 1)
  claim are_laid_out(bands, width, height, tiles.size) and keep_up(bands, 0)
  claim bands[0].bottom == (old bands)[0].bottom
  claim every source: Picture {
    if are_right(old bands, source, old tiles) { are_right(bands, source, tiles) }
  }

  claim never panics

  for level in 1..bands.size {
    invariant are_laid_out(bands, width, height, tiles.size) and keep_up(bands, level)

    // Each band goes on holding its own level's rows, and no move spoils another level's tiles.
    invariant every source: Picture {
      if are_right(old bands, source, old tiles) { are_right(bands, source, tiles) }
    }

    spec (was, before) = (bands, tiles)
    bands[level].follow(edit tiles, bands[level - 1])
    proof stay_laid_out(was, bands, width, height, before, tiles, level)
    prove every source: Picture {
      if are_right(was, source, before) { are_right(bands, source, tiles) }
    } by {
      prove was[level - 1].holds(level_picture(source, level - 1))
      stay_right(was, bands, source, before, tiles, level)
    }
  }
}

// The rows of a level from `top` up to `bottom`. The level's tiles begin at the byte `start`.
type Band {
  width: Side,
  height: Side,
  start: Size,
  top: Size = 0,
  bottom: Size = 0,
  pixels: List<Colour> = [],
} where top <= bottom <= height, width * height <= max_pixels
  claim @top <= max(@bottom - 3, 0) and @pixels.size >= (@bottom - @top) * @width

// A row of tiles needs four rows, and a row of the next level needs up to three. So if a band can't
// finish one of those yet, it has at most three of the rows for it.
const kept_rows = tile_side - 1

fn empty_bands(width: Side, height: Side) -> List<Band> {
  spec size = 8 * tiles_along(width) * tiles_along(height) + smaller_bytes(width, height)
  proved require width * height <= max_pixels, size <= 1 << 56
  claim are_laid_out(result, width, height, size)
  claim every band in result { band.bottom == 0 }
  claim never panics

  var bands: List<Band> = [Band { width, height, start: 0 }]
  for level in 1..count_levels(width, height) {
    invariant bands.size == level and are_apart(bands)
    invariant every k in 0..level { bands[k].is_level(width, height, k) and bands[k].bottom == 0 }
    invariant every k in 0..level { bands[k].end() <= level_start(width, height, level) }
    invariant level_start(width, height, level)
        + smaller_bytes(bands[level - 1].width, bands[level - 1].height)
      == size
    invariant level + smaller_levels(bands[level - 1].width, bands[level - 1].height)
      == count_levels(width, height)

    larger = bands[level - 1]
    bands.push(Band {
      width: next_width(larger.width),
      height: next_height(larger.height),
      start: larger.end(),
    })
  }

  bands
}

// Moves down as far as the band of the level before allows.
fn Band.follow(edit self, edit tiles: [u8], larger: Band) {
  proved require @width == next_width(larger.width), @height == next_height(larger.height)
  proved require @can_follow(larger), @end() <= tiles.size
  claim @bottom == larger.rows_supplied() and @has_moved(old self, old tiles, tiles)
  claim every whole: Picture {
    if larger.holds(whole) and (old self).is_right(shrunk(whole), old tiles) {
      @is_right(shrunk(whole), tiles)
    }
  }

  claim never panics

  @advance(edit tiles, larger.rows_supplied(), (x, y) => larger.next_level_pixel(x, y))
}

// How many of the next level's rows can be made so far. Its row y covers none below row 2y + 2.
fn Band.rows_supplied(self) -> Size {
  if @bottom == @height { next_height(@height) } else { (@bottom - 1) / 2 }
}

inline fn Band.next_level_pixel(self, x: Int, y: Int) -> Colour {
  require 0 <= x < next_width(@width), 0 <= y < @rows_supplied(), @top <= 2 * y
  claim every whole: Picture {
    if @holds(whole) { result == shrunk_at(whole, x, y) }
  }

  claim never panics

  shrunk_pixel(@width, @height, x, y, (across, down) => @pixel(across, down))
}

// Takes in the rows up to `bottom`, and stores each row of tiles that they finish.
inline fn Band.advance(
  edit self,
  edit tiles: [u8],
  bottom: Size,
  colour_at: pure fn(Int, Int) -> Colour,
) {
  require @bottom <= bottom <= @height, @end() <= tiles.size
  claim @bottom == bottom and @has_moved(old self, old tiles, tiles)
  claim every whole: Picture {
    if (old self).is_right(whole, old tiles) and whole.has_rows(old @bottom, bottom, colour_at) {
      @is_right(whole, tiles)
    }
  }

  first = @finished_rows()
  @load(bottom, colour_at)
  @encode(edit tiles[@start..@end()], first)
}

inline fn Band.load(edit self, bottom: Size, colour_at: pure fn(Int, Int) -> Colour) {
  require @bottom <= bottom <= @height
  claim @bottom == bottom and @top <= max(old @bottom - 3, 0)
  claim every whole: Picture {
    if (old self).holds(whole) and whole.has_rows(old @bottom, bottom, colour_at) { @holds(whole) }
  }

  (width, first, top) = (@width, @bottom, max(@top, @bottom - kept_rows))
  @pixels.copy_items((top - @top) * width, 0, (first - top) * width)
  @pixels.grow_to((bottom - top) * width, black)
  fill_rows(
    edit @pixels[(first - top) * width..(bottom - top) * width],
    width,
    first,
    bottom,
    colour_at,
  )
  prove every y in top..first {
    every x in 0..width {
      @pixels[(y - top) * width + x] == (old @pixels)[(y - @top) * width + x]
    }
  }

  prove every y in first..bottom {
    every x in 0..width { @pixels[(y - top) * width + x] == colour_at(x, y) }
  }

  @bottom = bottom
  @top = top
}

inline fn fill_rows(
  edit pixels: [Colour],
  width: Side,
  first: Size,
  bottom: Size,
  colour_at: pure fn(Int, Int) -> Colour,
) {
  require pixels.size == (bottom - first) * width
  claim every y in first..bottom {
    every x in 0..width { pixels[(y - first) * width + x] == colour_at(x, y) }
  }

  parallel.each_index(bottom - first, row => {
    invariant every y in first..first + row {
      every x in 0..width { pixels[(y - first) * width + x] == colour_at(x, y) }
    }

    edit line = pixels.chunk(row, width)
    for x in 0..width { line[x] = colour_at(x, first + row) }
  })
}

// Stores the finished rows of tiles from `first_row` on, among this level's own tiles.
fn Band.encode(self, edit tiles: [u8], first_row: Size) {
  proved require first_row <= @finished_rows(), @top <= 4 * first_row, tiles.size == @end() - @start
  spec done = first_row * tiles_along(@width)
  spec count = @finished_rows() * tiles_along(@width)
  claim every whole: Picture {
    if @holds(whole) and whole.is_encoded(old tiles, done) { whole.is_encoded(tiles, count) }
  }

  claim never panics

  row_size = row_bytes(@width)
  edit fresh = tiles[first_row * row_size..@finished_rows() * row_size]
  fresh.parallel_chunks(row_size, (offset, edit part) => {
    invariant every number in done..count {
      if 8 * (number - done) < offset { @is_tile(fresh.load_le64(8 * (number - done)), number) }
    }

    @encode_one_row(edit part, first_row + offset / row_size)
  })

  prove every number in done..count { @is_tile(tiles.load_le64(8 * number), number) }
}

fn Band.encode_one_row(self, edit tiles: [u8], row: Size) {
  require row < @finished_rows(), @top <= tile_side * row, tiles.size == row_bytes(@width)
  spec first = row * tiles_along(@width)
  claim every number in first..first + tiles_along(@width) {
    @is_tile(tiles.load_le64(8 * (number - first)), number)
  }

  claim never panics

  encode_row(edit tiles, @width, @height, row, (x, y) => @pixel(x, y))
}

// How many rows of tiles have had all their pixels.
fn Band.finished_rows(self) -> Size {
  if @bottom == @height { tiles_along(@height) } else { @bottom / tile_side }
}

// Where the level's tiles end.
fn Band.end(self) -> Int { @start + level_bytes(@width, @height) }

inline fn Band.pixel(self, x: Int, y: Int) -> Colour {
  require 0 <= x < @width, @top <= y < @bottom
  claim every whole: Picture {
    if @holds(whole) { result == whole.at(x, y) }
  }

  claim never panics

  @pixels[(y - @top) * @width + x]
}
