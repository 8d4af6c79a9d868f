// What's proved of a whole round trip or sample, through the calls that a user makes.

import ./codec/address {
  column_at, columns_are_around, most_turns, rounds_to, row_at, rows_are_around,
}
import ./codec/bands { holds_level }
import ./codec/block { block_in, squared_error }
import ./codec/corner_mix { mix_colours }
import ./codec/encoding { is_block_at }
import ./codec/footprint { footprint_at, staying_put_is_under_a_pixel }
import ./codec/guess { first_guess }
import ./codec/level_mix { Detail, detail_at, power_of_two_is_one_level }
import ./codec/levels { level_start, smaller_levels }
import ./codec/picture { picture_in }
import ./codec/refit { is_no_worse_than_guess }
import ./codec/shrink { level_picture }
import ./codec/tile { Tile }
import ./tiletex { Colour, Image, Point, Texture, encode, open }

// What `encode` writes is never refused.
pub proof fn encoded_map_opens(source: Image, with_levels: Bool) {
  spec map = open(encode(source, with_levels))
  claim map.width == source.width and map.height == source.height
  claim map.level_count
    == if with_levels { 1 + smaller_levels(source.width, source.height) } else { 1 }
}

// No tile comes back with more error than its first guess had.
pub proof fn refitting_adds_no_error(source: Image, column: Size, row: Size) {
  require 4 * column < source.width, 4 * row < source.height

  spec pixels = block_in(source, column, row)
  claim tile_error(source, open(encode(source)), column, row)
    <= pixels.least_error(first_guess(pixels))

  stored = encode(source)
  map = open(stored)
  tile = Tile.from_word(stored.load_le64(16 + 8 * (row * source.width.ceil_div(4) + column)))
  error_is_read_back(source, map, tile, column, row)
}

// The same holds on each level, where `image` is the source after shrinking it that many times.
pub proof fn refitting_adds_no_error_to_a_level(
  source: Image,
  level: Size,
  image: Image,
  column: Size,
  row: Size,
) {
  require level <= smaller_levels(source.width, source.height)
  require level_picture(picture_in(source), level)
    .is_given_by(image.width, image.height, (x, y) => image.pixel(x, y))
  require 4 * column < image.width, 4 * row < image.height

  spec pixels = block_in(image, column, row)
  claim tile_error(image, open(encode(source, true)).level(level), column, row)
    <= pixels.least_error(first_guess(pixels))

  stored = encode(source, true)
  map = open(stored).level(level)
  whole = level_picture(picture_in(source), level)
  start = level_start(source.width, source.height, level)
  number = row * image.width.ceil_div(4) + column
  word = stored.load_le64(16 + start + 8 * number)
  prove map.width == image.width and map.height == image.height
  prove holds_level(stored[16..], picture_in(source), level)
  prove whole.is_tile(
    stored[16..][start..start + 8 * whole.tile_count()].load_le64(8 * number),
    number,
  )
  prove number / image.width.ceil_div(4) == row and number % image.width.ceil_div(4) == column
  prove is_block_at(pixels, whole.width, whole.height, column, row, (x, y) => whole.at(x, y))
  prove is_no_worse_than_guess(pixels, Tile.from_word(word))
  prove every slot in 0..16 {
    (x, y) = (4 * column + slot % 4, 4 * row + slot / 4)
    if x < map.width and y < map.height { map.pixel(x, y) == Tile.from_word(word).colour(slot) }
  } by {
    prove (4 * column + slot % 4) / 4 == column and (4 * row + slot / 4) / 4 == row
    prove (4 * row + slot / 4) / 4 * map.width.ceil_div(4) + (4 * column + slot % 4) / 4 == number
  }

  error_is_read_back(image, map, Tile.from_word(word), column, row)
}

proof fn error_is_read_back(source: Image, map: Texture, tile: Tile, column: Size, row: Size) {
  require map.width == source.width, map.height == source.height
  require 4 * column < source.width, 4 * row < source.height
  require every slot in 0..16 {
    (x, y) = (4 * column + slot % 4, 4 * row + slot / 4)
    if x < map.width and y < map.height { map.pixel(x, y) == tile.colour(slot) }
  }

  spec pixels = block_in(source, column, row)
  claim tile_error(source, map, column, row) == pixels.error(tile)

  prove every slot in 0..16 {
    pixel_error(source, map, 4 * column + slot % 4, 4 * row + slot / 4)
      == pixels.pixel_error(tile, slot)
  }
}

spec fn tile_error(source: Image, map: Texture, column: Int, row: Int) -> Int {
  range_list(0, 16).sum(slot => pixel_error(source, map, 4 * column + slot % 4, 4 * row + slot / 4))
}

spec fn pixel_error(source: Image, map: Texture, x: Int, y: Int) -> Int {
  is_inside = 0 <= x < min(source.width, map.width) and 0 <= y < min(source.height, map.height)
  if is_inside { squared_error(source.pixel(x, y), map.pixel(x, y)) } else { 0 }
}

// `nearest` returns the pixel that a point lies in, on any turn of the globe.
pub proof fn nearest_reads_the_point(map: Texture, u: F64, v: F64, x: Size, y: Size) {
  require u.abs() <= most_turns, v.is_finite(), x < map.width, y < map.height
  require rounds_to((u - u.floor()) * F64(map.width), F64(x) + 0.5)
  require if 0.0 < v < 1.0 {
    rounds_to(v * F64(map.height), F64(y) + 0.5)
  } else {
    y == if v <= 0.0 { 0 } else { map.height - 1 }
  }

  claim map.nearest(u, v) == map.pixel(x, y)

  prove column_at(u, map.width) == x
  prove row_at(v, map.height) == y
}

// `bilinear` mixes the four pixels around a point in the same way everywhere, so the seam can't
// show. `across` and `down` place the point in 256ths of a pixel, from the first pixel's centre.
pub proof fn bilinear_mixes_around_the_point(map: Texture, u: F64, v: F64, across: Int, down: Int) {
  require u.abs() <= most_turns, v.is_finite()
  require 0 <= across + 128 <= 256 * map.width, 0 <= down + 128 <= 256 * map.height
  require rounds_to((u - u.floor()) * F64(256 * map.width), F64(across + 128))
  require if 0.0 < v < 1.0 {
    rounds_to(v * F64(256 * map.height), F64(down + 128))
  } else {
    down + 128 == if v <= 0.0 { 0 } else { 256 * map.height }
  }

  spec x = across.floor_div(256)
  spec y = down.floor_div(256)
  spec corners = [
    on_globe(map, x, y),
    on_globe(map, x + 1, y),
    on_globe(map, x, y + 1),
    on_globe(map, x + 1, y + 1),
  ]
  claim map.bilinear(u, v) == mix_colours(corners, across.floor_mod(256), down.floor_mod(256))

  columns_are_around(u, map.width, across)
  rows_are_around(v, map.height, down)
}

// The map repeats to the east and west, and each pole's own row goes on beyond it.
spec fn on_globe(map: Texture, x: Int, y: Int) -> Colour {
  map.pixel(x.floor_mod(map.width), y.clamp(0, map.height - 1))
}

// Each channel of a sample with a footprint lies between those of the two levels that it mixes.
pub proof fn trilinear_lies_between_its_levels(map: Texture, u: F64, v: F64, footprint: F64) {
  require u.is_finite(), v.is_finite(), footprint >= 0.0

  spec level = detail_at(footprint, map.level_count).level
  spec a = map.level(level).bilinear(u, v)
  spec b = map.level(min(level + 1, map.level_count - 1)).bilinear(u, v)
  spec mixed = map.trilinear(u, v, footprint)
  claim min(a.red, b.red) <= mixed.red <= max(a.red, b.red)
  claim min(a.green, b.green) <= mixed.green <= max(a.green, b.green)
  claim min(a.blue, b.blue) <= mixed.blue <= max(a.blue, b.blue)
}

// At a footprint of 2^k, a sample is exactly level k's colour.
pub proof fn trilinear_meets_each_level(map: Texture, u: F64, v: F64, level: Size) {
  require u.is_finite(), v.is_finite(), level < map.level_count
  claim map.trilinear(u, v, F64(1 << level)) == map.level(level).bilinear(u, v)

  power_of_two_is_one_level(level, map.level_count)
}

// Swapping a sample's two neighbours never changes its colour.
pub proof fn neighbours_can_be_swapped(map: Texture, point: Point, a: Point, b: Point) {
  require point.is_finite(), a.is_finite(), b.is_finite()
  claim map.trilinear_from(point, a, b) == map.trilinear_from(point, b, a)
}

// If both neighbours are the point again, as they may be at the rim, the colour is level 0's.
pub proof fn staying_put_gives_level_0(map: Texture, point: Point) {
  require point.is_finite()
  claim map.trilinear_from(point, point, point) == map.level(0).bilinear(point.u, point.v)

  staying_put_is_under_a_pixel(point, map.width, map.height)
  footprint = footprint_at(point, point, point, map.width, map.height)
  prove detail_at(footprint, map.level_count) == Detail { level: 0, next_share: 0 }
}
