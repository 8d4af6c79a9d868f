// A tile is 4 by 4 pixels in one 64-bit word. From the lowest bit up, it holds:
//
//   16 bits  the start colour: 5 bits of blue, 6 of green and 5 of red
//   16 bits  the end colour, likewise
//   32 bits  a 2-bit index for each pixel, row by row
//
// An index says how many thirds of the way from the start to the end its pixel's colour lies.

import ./image { Colour }

pub const tile_side = 4
pub const tile_pixels = tile_side * tile_side
pub const tile_bytes = 8

// A pixel's position in its tile, counted row by row.
pub type Slot = Int where 0 <= it < tile_pixels
pub type PixelCount = Int where 0 <= it <= tile_pixels
pub type BlendIndex = Int where 0 <= it <= 3

// Red, green or blue.
pub type Channel = Int where 0 <= it < 3

// How many bits an endpoint has for one channel.
pub type Depth = Int where 5 <= it <= 6

// The number that those bits hold: one of 32 shades of red or blue, or of 64 shades of green.
pub type Shade = Int where 0 <= it < 64

// One channel of both endpoints.
pub data Shades { start: Shade, end: Shade }

pub data Endpoints { start: u16, end: u16 }
pub data Tile { endpoints: Endpoints, indices: u32 }

// Spreads a shade over 0 to 255 by repeating its top bits, which keeps black and white exact.
pub inline fn expand(shade: Shade, depth: Depth) -> u8 {
  require shade < 1 << depth

  u8(if depth == 5 { (shade * 33) >> 2 } else { (shade * 65) >> 4 })
}

pub fn pack_endpoint(red: Shade, green: Shade, blue: Shade) -> u16 {
  require red < 32, blue < 32

  u16((red << 11) | (green << 5) | blue)
}

pub inline fn Endpoints.of(red: Shades, green: Shades, blue: Shades) -> Endpoints {
  require max(red.start, red.end) < 32, max(blue.start, blue.end) < 32

  Endpoints {
    start: pack_endpoint(red.start, green.start, blue.start),
    end: pack_endpoint(red.end, green.end, blue.end),
  }
}

pub inline fn endpoint_colour(endpoint: u16) -> Colour {
  bits = Int(endpoint)
  Colour(expand(bits >> 11, 5), expand((bits >> 5) & 63, 6), expand(bits & 31, 5))
}

pub inline fn blend(start: u8, end: u8, index: BlendIndex) -> u8 {
  // The result is the whole number nearest to the exact blend.
  claim -1 <= 3 * result - (3 * start + index * (end - start)) <= 1

  u8((u32(start) * u32(3 - index) + u32(end) * u32(index) + 1) / 3)
}

pub inline fn Endpoints.colour(self, index: BlendIndex) -> Colour {
  start = endpoint_colour(@start)
  end = endpoint_colour(@end)
  Colour {
    red: blend(start.red, end.red, index),
    green: blend(start.green, end.green, index),
    blue: blend(start.blue, end.blue, index),
  }
}

pub inline fn Endpoints.palette(self) -> [Colour; 4] {
  [@colour(0), @colour(1), @colour(2), @colour(3)]
}

pub inline fn Tile.index(self, slot: Slot) -> BlendIndex { Int((@indices >> (2 * slot)) & 3) }

pub inline fn Tile.colour(self, slot: Slot) -> Colour { @endpoints.colour(@index(slot)) }

pub inline fn Tile.from_word(word: u64) -> Tile {
  endpoints = Endpoints { start: u16.wrap(word), end: u16.wrap(word >> 16) }
  Tile { endpoints, indices: u32(word >> 32) }
}

pub fn Tile.word(self) -> u64 {
  claim Tile.from_word(result) == self

  u64(@endpoints.start) | (u64(@endpoints.end) << 16) | (u64(@indices) << 32)
}
