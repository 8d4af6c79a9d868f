// The pixels that one tile has to stand for, and the best indices for them.

import ./image { Colour }
import ./tile { Endpoints, Slot, Tile, tile_pixels, tile_side }

// How many of a tile's columns or rows are inside the image.
pub type Extent = Int where 1 <= it <= tile_side

// Each channel has an array of its own, so that a loop over the pixels runs as vectors. A slot
// that hangs over the image's edge is black, and so adds nothing to a sum.
pub type Block {
  pub readonly channels: [[u8; tile_pixels]; 3],
  pub readonly is_inside: [Bool; tile_pixels],
} where is_inside[0]

pub data Fit { tile: Tile, error: Int }

pub inline fn Block.new(columns: Extent, rows: Extent, colour_at: fn(Int, Int) -> Colour) -> Block {
  var channels = [[u8(0); tile_pixels]; 3], is_inside = [false; tile_pixels]
  for down in 0..rows {
    for across in 0..columns {
      slot = down * tile_side + across
      colour = colour_at(across, down)
      channels[0][slot] = colour.red
      channels[1][slot] = colour.green
      channels[2][slot] = colour.blue
      is_inside[slot] = true
    }
  }

  Block { channels, is_inside }
}

pub inline fn Block.colour(self, slot: Slot) -> Colour {
  Colour(@channels[0][slot], @channels[1][slot], @channels[2][slot])
}

// A tile's error is measured on the very colours that a reader gets from it.
pub spec fn Block.error(self, stored: Tile) -> Int {
  range_list(0, tile_pixels).sum(slot => {
    if @is_inside[slot] { squared_error(@colour(slot), stored.colour(slot)) } else { 0 }
  })
}

spec fn squared_error(a: Colour, b: Colour) -> Int {
  square(a.red - b.red) + square(a.green - b.green) + square(a.blue - b.blue)
}

spec fn square(n: Int) -> Int { n * n }

// Gives each pixel the nearest of the endpoints' four colours, or the lowest index in a tie. A slot
// outside the image gets index 0.
pub simd fn Block.choose_indices(self, endpoints: Endpoints) -> Fit {
  tested claim result.error == @error(result.tile)

  // A score is a distance with its index in the low two bits, so one minimum finds both.
  var scores = [i32.max_value(); tile_pixels]
  palette = endpoints.palette()
  for index in 0..4 {
    for slot in 0..tile_pixels {
      scores[slot] = min(scores[slot], distance(@colour(slot), palette[index]) * 4 + i32(index))
    }
  }

  var indices: u32 = 0, error: u32 = 0
  for slot in 0..tile_pixels {
    score = if @is_inside[slot] { u32(scores[slot]) } else { 0 }
    indices |= (score & 3) << (2 * slot)
    error += score >> 2
  }

  Fit { tile: Tile { endpoints, indices }, error }
}

inline fn distance(a: Colour, b: Colour) -> i32 {
  red = i32(a.red) - i32(b.red)
  green = i32(a.green) - i32(b.green)
  blue = i32(a.blue) - i32(b.blue)
  red * red + green * green + blue * blue
}
