// Decodes a strip's 16 tiles at once.

part proofs/decoding

import cpu/simd512
import ../image { Colour }
import ../tile { Channel, Tile, tile_bytes, tile_side }
import ./colours { blend_of, blends_are_plain, inner_blends, outer_blends }
import ./vectors { Line, Row, index_line, lanes, strip_width }

// Writes four lines of pixels, which start `stride` apart.
pub simd fn decode_strip(tiles: [u8], edit pixels: [Colour], stride: Size) {
  require tiles.size == lanes * tile_bytes, 3 * stride + strip_width <= pixels.size
  proved require stride >= strip_width
  claim every down in 0..4 {
    every x in 0..64 { pixels[down * stride + x] == strip_colour(tiles, x, down) }
  }

  claim every at in 0..pixels.size { is_in_strip(at, stride) or pixels[at] == (old pixels)[at] }

  simd512.enable()
  var endpoints = [u32(0); lanes], indices = [u32(0); lanes]
  for lane in 0..lanes {
    word = tiles.load_le64(lane * tile_bytes)
    endpoints[lane] = u32.wrap(word)
    indices[lane] = u32(word >> 32)
  }

  // Each pixel is given all four of its tile's blends, and then picks one.
  var palettes = [[[u8(0); strip_width]; 4]; 3]
  for channel in 0..3 {
    invariant every done in 0..channel { is_spread_palette(palettes[done], endpoints, done) }

    palettes[channel] = spread_palette(endpoints, channel)
  }

  for down in 0..tile_side {
    bits = index_line(indices, down)
    values = pick_line(palettes, bits)
    prove every x in 0..64 {
      Colour(values[0][x], values[1][x], values[2][x]) == strip_colour(tiles, x, down)
    } by {
      pixel_is_picked(tiles, palettes, endpoints, bits, x, down)
    }

    edit line = pixels[down * stride..][..strip_width]
    for x in 0..strip_width { line[x] = Colour(values[0][x], values[1][x], values[2][x]) }
  }
}

pub spec fn strip_colour(tiles: [u8], x: Int, down: Int) -> Colour {
  opaque

  require tiles.size == 128, 0 <= x < 64, 0 <= down < 4

  Tile.from_word(tiles.load_le64(x / 4 * 8)).colour(4 * down + x % 4)
}

pub spec fn is_in_strip(at: Int, stride: Int) -> Bool {
  at < 64 or 0 <= at - stride < 64 or 0 <= at - 2 * stride < 64 or 0 <= at - 3 * stride < 64
}

inline fn spread_palette(endpoints: Row<u32>, channel: Channel) -> [Line<u8>; 4] {
  claim is_spread_palette(result, endpoints, channel)

  outer = outer_blends(endpoints, channel)
  inner = inner_blends(outer)
  proof blends_are_plain(endpoints, channel)
  var palette = [[u8(0); strip_width]; 4]
  for x in 0..strip_width {
    invariant every index in 0..4 {
      every done in 0..x {
        palette[index][done] == blend_of(endpoints[done / 4], index, channel)
      }
    }

    palette[0][x] = u8(outer[x / 4 * 2])
    palette[1][x] = u8(inner[x / 4 * 2])
    palette[2][x] = u8(inner[x / 4 * 2 + 1])
    palette[3][x] = u8(outer[x / 4 * 2 + 1])
  }

  palette
}

inline fn pick_line(palettes: [[Line<u8>; 4]; 3], bits: Line<u8>) -> [Line<u8>; 3] {
  claim every channel in 0..3 {
    every x in 0..64 { result[channel][x] == pick(palettes[channel], bits, x) }
  }

  var values = [[u8(0); strip_width]; 3]
  for channel in 0..3 {
    for x in 0..strip_width { values[channel][x] = pick(palettes[channel], bits, x) }
  }

  values
}

inline fn pick(palette: [Line<u8>; 4], bits: Line<u8>, x: Int) -> u8 {
  require 0 <= x < strip_width
  claim result == palette[(bits[x] >> (2 * (x % 4))) & 3][x]

  is_odd = bits[x] & u8(1 << (2 * (x % tile_side))) != 0
  is_near_end = bits[x] & u8(2 << (2 * (x % tile_side))) != 0
  near_start = if is_odd { palette[1][x] } else { palette[0][x] }
  near_end = if is_odd { palette[3][x] } else { palette[2][x] }
  if is_near_end { near_end } else { near_start }
}
