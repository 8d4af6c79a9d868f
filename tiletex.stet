// A fixed-rate texture codec, at 4 bits a pixel, whose maps are sampled while they're compressed.
// This file has the public calls, and codec/ has what they're made of.
// The format is described at the top of codec/header.stet and codec/tile.stet.

pub module

part codec/texture

import ./codec/address { Ruler, full_weight, weight_bits }
import ./codec/bands { encode_levels, holds_level, rows_per_step }
import ./codec/block { block_in }
import ./codec/corner_mix
import ./codec/decoding { decode_tiles }
import ./codec/encoding { encode_tiles, is_block_at, is_fitted }
import ./codec/footprint { footprint_at }
import ./codec/format { adds_up, stored_size }
import ./codec/header { Header, header_bytes }
import ./codec/image
import ./codec/level_mix { Detail, detail_at, mix_levels }
import ./codec/levels {
  level_bytes, level_height, level_start, level_tiles, level_width, next_height, next_width,
  row_bytes, smaller_bytes, smaller_levels, tiles_along,
}
import ./codec/lookup
import ./codec/picture { Picture, image_gives_its_pixels, picture_in }
import ./codec/refit { is_no_worse_than_guess }
import ./codec/tile { Slot, Tile, tile_bytes, tile_side }

pub type LevelCount = levels.LevelCount

pub type Colour = image.Colour
pub type Image = image.Image
pub type Point = footprint.Point
pub type Side = image.Side
pub type Malformed = header.Malformed

// Compresses an image, on all cores. The same image always gives the same bytes. Levels are smaller
// copies of the map, for `trilinear`, and usually add a third to its size.
pub fn encode(source: Image, with_levels: Bool = false) -> List<u8> {
  claim result.size == stored_size(source.width, source.height, with_levels)
  claim (result[7] == 2) == with_levels
  claim adds_up(result)
    and result.load_le32(8) == source.width
    and result.load_le32(12) == source.height
  claim with_levels or every row in 0..source.height.ceil_div(4) {
    every column in 0..source.width.ceil_div(4) {
      word = result.load_le64(16 + 8 * (row * source.width.ceil_div(4) + column))
      is_no_worse_than_guess(block_in(source, column, row), Tile.from_word(word))
    }
  }

  claim if with_levels {
    every level in 0..1 + smaller_levels(source.width, source.height) {
      holds_level(result[16..], picture_in(source), level)
    }
  }

  claim never panics

  proof image_gives_its_pixels(source)
  encode_by(source.width, source.height, (x, y) => source.pixel(x, y), with_levels)
}

// Like `encode`, for a map that's never held uncompressed. It asks for each pixel once, by its x
// and y, from any thread.
pub fn encode_by(
  width: Side,
  height: Side,
  colour_at: pure fn(Int, Int) -> Colour,
  with_levels: Bool = false,
) -> List<u8> {
  require width * height <= image.max_pixels
  claim result.size == stored_size(width, height, with_levels)
  claim (result[7] == 2) == with_levels
  claim adds_up(result) and result.load_le32(8) == width and result.load_le32(12) == height
  claim with_levels or every row in 0..height.ceil_div(4) {
    every column in 0..width.ceil_div(4) {
      word = result.load_le64(16 + 8 * (row * width.ceil_div(4) + column))
      is_fitted(word, width, height, column, row, colour_at)
    }
  }

  claim every source: Picture {
    if with_levels and source.is_given_by(width, height, colour_at) {
      every level in 0..1 + smaller_levels(width, height) {
        holds_level(result[16..], source, level)
      }
    }
  }

  head = Header { width, height, has_levels: with_levels }
  var stored = List.filled(header_bytes + head.tile_count() * tile_bytes, u8(0))
  head.write(edit stored)
  if with_levels {
    encode_levels(edit stored[header_bytes..], width, height, rows_per_step(width), colour_at)
  } else {
    encode_tiles(edit stored[header_bytes..], width, height, colour_at)
  }

  stored
}

// A checked view of a stored map. It borrows the bytes, and holds no memory of its own.
pub type Texture {
  pub readonly width: Side,
  pub readonly height: Side,
  pub readonly level_count: LevelCount,
  tiles: [u8],      // level 0's
  all_tiles: [u8],  // those, and then each smaller level's
  columns: Ruler,
  rows: Ruler,
}
  // These keep a read in bounds. As claims, they'd leave guards in the samplers.
  where tiles.size == level_tiles(width, height) * tile_bytes,
    columns.inner <= (width - 1) * full_weight,
    rows.inner <= (height - 1) * full_weight
  // Only proofs need these, and a claim never runs. In the `where`, they'd be tested by each `open`
  // and `level`, which would compare a whole level's bytes. The last also calls spec functions.
  claim @columns == Ruler(@width) and @rows == Ruler(@height)
  claim @tiles.size <= @all_tiles.size and @tiles == @all_tiles[..@tiles.size]
  claim if @level_count > 1 {
    @level_count == 1 + smaller_levels(@width, @height)
      and @all_tiles.size == @tiles.size + smaller_bytes(@width, @height)
  }

// Reads only the header, so it's quick for a map of any size, and copies nothing.
pub inline fn open(stored: [u8]) -> Texture fails Malformed {
  claim succeeds == adds_up(stored)
  claim if succeeds {
    result.width == stored.load_le32(8) and result.height == stored.load_le32(12)
  }

  claim if succeeds {
    result.level_count
      == if stored[7] == 2 { 1 + smaller_levels(result.width, result.height) } else { 1 }
  }

  claim never allocates
  claim never panics

  head = Header.read(stored)
  map = first_level(head.width, head.height, stored[header_bytes..])
  Texture { ..map, level_count: head.level_count() }
}

// Returns a level as a map of its own, whose levels are that one and those after it. It borrows the
// same bytes.
pub inline fn Texture.level(self, number: Int) -> Texture {
  require 0 <= number < @level_count
  claim result.width == level_width(@width, number)
    and result.height == level_height(@height, number)
  claim result.level_count == @level_count - number
  claim result.all_tiles == @all_tiles[level_start(@width, @height, number)..]
  claim never allocates
  claim never panics

  // A step takes a few instructions. A table of the levels would slow down every `open`.
  var level = self
  for _ in 0..number { level = level.next_level() }
  level
}

// Returns one pixel, counted from the top left. It reads one tile, and blends one colour.
pub inline fn Texture.pixel(self, x: Int, y: Int) -> Colour {
  require 0 <= x < @width, 0 <= y < @height
  claim result == @stored_colour(x, y)
  claim never allocates
  claim never panics

  at = @tile_offset(x, y)
  lookup.look_up_colour(@tiles[at..at + tile_bytes], slot_of(x, y))
}

// Returns the pixel that a point lies in. The map spans 0 to 1 from left to right in u, and from
// top to bottom in v. Beyond that, u wraps around the globe, and v stops at the pole.
pub inline fn Texture.nearest(self, u: F64, v: F64) -> Colour {
  require u.is_finite(), v.is_finite()
  claim result == @nearest_anywhere(u, v)
  claim never allocates
  claim never panics

  x = address.quick_pixel(address.fraction(u), @width) else return @nearest_anywhere(u, v)
  y = address.quick_pixel(v, @height) else return @nearest_anywhere(u, v)
  @prefetch_below(x, y)
  @pixel(x, y)
}

// Mixes the four pixels whose centres surround a point, even across the seam. u and v are as for
// `nearest`.
pub simd fn Texture.bilinear(self, u: F64, v: F64) -> Colour {
  require u.is_finite(), v.is_finite()
  claim result == @bilinear_anywhere(u, v)
  claim never allocates
  claim never panics

  across = @columns.offset(address.fraction(u)) else return @bilinear_anywhere(u, v)
  down = @rows.offset(v) else return @bilinear_anywhere(u, v)
  proof both_ways_mix_alike(self, u, v, across, down)
  @bilinear_inside(across, down)
}

// Like `bilinear`, for a screen pixel that spans `footprint` of level 0's pixels. It mixes the two
// levels whose pixels are nearest to that size. The footprint may be infinite.
pub fn Texture.trilinear(self, u: F64, v: F64, footprint: F64) -> Colour {
  require u.is_finite(), v.is_finite(), footprint >= 0.0

  spec detail = detail_at(footprint, @level_count)
  claim result == mix_levels(
    @level(detail.level).bilinear(u, v),
    @level(min(detail.level + 1, @level_count - 1)).bilinear(u, v),
    detail.next_share,
  )

  claim never allocates
  claim never panics

  Detail { level, next_share } = detail_at(footprint, @level_count)
  larger = @level(level)
  colour = larger.bilinear(u, v)
  if next_share == 0 { return colour }
  prove identical(larger.next_level(), @level(level + 1))
  mix_levels(colour, larger.next_level().bilinear(u, v), next_share)
}

// Like `trilinear` at `point`, but finds the footprint from where two neighbouring screen pixels
// land, usually those to its right and below it. They may be across the seam, or be `point` itself.
pub fn Texture.trilinear_from(self, point: Point, a: Point, b: Point) -> Colour {
  require point.is_finite(), a.is_finite(), b.is_finite()
  claim result == @trilinear(point.u, point.v, footprint_at(point, a, b, @width, @height))
  claim never allocates
  claim never panics

  @trilinear(point.u, point.v, footprint_at(point, a, b, @width, @height))
}

// Decodes the whole map, on all cores, into six times the memory.
pub fn Texture.decode(self) -> Image {
  claim result.width == @width and result.height == @height
  claim every y in 0..@height {
    every x in 0..@width { result.pixel(x, y) == @pixel(x, y) }
  }

  claim never panics

  Image { width: @width, height: @height, pixels: decode_tiles(@tiles, @width, @height) }
}
