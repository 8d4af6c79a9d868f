// The pixels that one tile has to stand for, and the best indices for them.

import ./image { Colour, Image, black }
import ./tile { Endpoints, Slot, Tile, tile_pixels, tile_side }

// How many of a tile's columns or rows are inside the image.
pub type Extent = Int where 1 <= it <= tile_side

// Each channel has an array of its own, so that a loop over the pixels runs as vectors. A slot
// that hangs over the image's edge is black, and so adds nothing to a sum.
pub type Block {
  pub readonly channels: [[u8; tile_pixels]; 3],
  pub readonly is_inside: [Bool; tile_pixels],
} where is_inside[0]

pub data Fit { tile: Tile, error: Int }

pub inline fn Block.new(columns: Extent, rows: Extent, colour_at: fn(Int, Int) -> Colour) -> Block {
  claim every slot in 0..16 {
    is_in_image = slot % 4 < columns and slot / 4 < rows
    result.is_inside[slot] == is_in_image
      and result.colour(slot) == if is_in_image { colour_at(slot % 4, slot / 4) } else { black }
  }

  var channels = [[u8(0); tile_pixels]; 3], is_inside = [false; tile_pixels]
  for down in 0..rows {
    for across in 0..columns {
      slot = down * tile_side + across
      colour = colour_at(across, down)
      channels[0][slot] = colour.red
      channels[1][slot] = colour.green
      channels[2][slot] = colour.blue
      is_inside[slot] = true
    }
  }

  Block { channels, is_inside }
}

// The pixels of one tile of an image.
pub spec fn block_in(source: Image, column: Size, row: Size) -> Block {
  opaque

  require 4 * column < source.width, 4 * row < source.height
  claim every slot in 0..16 {
    (x, y) = (4 * column + slot % 4, 4 * row + slot / 4)
    result.is_inside[slot] == (x < source.width and y < source.height)
      and result.colour(slot) == pixel_or_black(source, x, y)
  }

  var channels = [[u8(0); 16]; 3], is_inside = [false; 16]
  for slot in 0..16 {
    invariant every done in 0..slot {
      (x, y) = (4 * column + done % 4, 4 * row + done / 4)
      is_inside[done] == (x < source.width and y < source.height)
        and Colour(channels[0][done], channels[1][done], channels[2][done])
          == pixel_or_black(source, x, y)
    }

    (x, y) = (4 * column + slot % 4, 4 * row + slot / 4)
    colour = pixel_or_black(source, x, y)
    channels[0][slot] = colour.red
    channels[1][slot] = colour.green
    channels[2][slot] = colour.blue
    is_inside[slot] = x < source.width and y < source.height
  }

  Block { channels, is_inside }
}

pub spec fn pixel_or_black(source: Image, x: Int, y: Int) -> Colour {
  if 0 <= x < source.width and 0 <= y < source.height { source.pixel(x, y) } else { black }
}

pub inline fn Block.colour(self, slot: Slot) -> Colour {
  Colour(@channels[0][slot], @channels[1][slot], @channels[2][slot])
}

// A tile's error is measured on the very colours that a reader gets from it.
pub spec fn Block.error(self, stored: Tile) -> Int {
  range_list(0, tile_pixels).sum(slot => @pixel_error(stored, slot))
}

pub spec fn Block.pixel_error(self, stored: Tile, slot: Int) -> Int {
  if 0 <= slot < tile_pixels and @is_inside[slot] {
    squared_error(@colour(slot), stored.colour(slot))
  } else {
    0
  }
}

// The error that's left when each pixel has the nearest of the endpoints' four colours.
pub spec fn Block.least_error(self, endpoints: Endpoints) -> Int {
  range_list(0, tile_pixels).sum(slot => @least_pixel_error(endpoints, slot))
}

pub spec fn Block.least_pixel_error(self, endpoints: Endpoints, slot: Int) -> Int {
  if 0 <= slot < tile_pixels and @is_inside[slot] {
    nearest_error(@colour(slot), endpoints.palette())
  } else {
    0
  }
}

pub spec fn nearest_error(colour: Colour, palette: [Colour; 4]) -> Int {
  min(
    min(squared_error(colour, palette[0]), squared_error(colour, palette[1])),
    min(squared_error(colour, palette[2]), squared_error(colour, palette[3])),
  )
}

pub spec fn squared_error(a: Colour, b: Colour) -> Int {
  square(a.red - b.red) + square(a.green - b.green) + square(a.blue - b.blue)
}

spec fn square(n: Int) -> Int { n * n }

// Gives each pixel the nearest of the endpoints' four colours, or the lowest index in a tie. A slot
// outside the image gets index 0.
pub simd fn Block.choose_indices(self, endpoints: Endpoints) -> Fit {
  claim result.error == @error(result.tile)
  claim result.tile.endpoints == endpoints and result.error == @least_error(endpoints)

  palette = endpoints.palette()
  var scores = [u32(0); tile_pixels]
  for slot in 0..tile_pixels {
    invariant every done in 0..slot { @is_true_score(done, palette, scores[done]) }

    score = best_score(@colour(slot), palette)
    scores[slot] = if @is_inside[slot] { score } else { 0 }
  }

  chosen = Tile { endpoints, indices: pack_indices(scores) }
  prove every slot in 0..tile_pixels { chosen.colour(slot) == palette[scores[slot] & 3] }
  prove every slot in 0..tile_pixels { @pixel_error(chosen, slot) == scores[slot] >> 2 }
  prove every slot in 0..tile_pixels { @least_pixel_error(endpoints, slot) == scores[slot] >> 2 }

  var error: u32 = 0
  for slot in 0..tile_pixels {
    invariant error == range_list(0, slot).sum(done => @pixel_error(chosen, done))
    invariant error == range_list(0, slot).sum(done => @least_pixel_error(endpoints, done))

    error += scores[slot] >> 2
  }

  Fit { tile: chosen, error }
}

// A score is a distance with its index in the low two bits, so one minimum finds both.
inline fn best_score(colour: Colour, palette: [Colour; 4]) -> u32 {
  claim result >> 2 == squared_error(colour, palette[result & 3]) and result < 1 << 20
  claim result >> 2 == nearest_error(colour, palette)

  near_start = min(distance(colour, palette[0]) * 4, distance(colour, palette[1]) * 4 + 1)
  near_end = min(distance(colour, palette[2]) * 4 + 2, distance(colour, palette[3]) * 4 + 3)
  u32(min(near_start, near_end))
}

spec fn Block.is_true_score(self, slot: Slot, palette: [Colour; 4], score: u32) -> Bool {
  if not @is_inside[slot] { return score == 0 }
  score < 1 << 20
    and score >> 2 == squared_error(@colour(slot), palette[score & 3])
    and score >> 2 == nearest_error(@colour(slot), palette)
}

inline fn pack_indices(scores: [u32; tile_pixels]) -> u32 {
  claim every slot in 0..16 { (result >> (2 * slot)) & 3 == scores[slot] & 3 } by bits

  var indices: u32 = 0
  for slot in 0..tile_pixels { indices |= (scores[slot] & 3) << (2 * slot) }
  indices
}

inline fn distance(a: Colour, b: Colour) -> i32 {
  red = i32(a.red) - i32(b.red)
  green = i32(a.green) - i32(b.green)
  blue = i32(a.blue) - i32(b.blue)
  red * red + green * green + blue * blue
}

pub proof fn same_pixels(a: Block, b: Block) {
  require every slot in 0..16 {
    a.is_inside[slot] == b.is_inside[slot] and a.colour(slot) == b.colour(slot)
  }

  claim a == b
}
