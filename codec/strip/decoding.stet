// Decodes a strip's 16 tiles at once.

import cpu/simd512
import ../image { Colour }
import ../tile { tile_bytes, tile_side }
import ./colours { inner_blends, outer_blends }
import ./vectors { Line, index_line, lanes, strip_width }

// Writes four lines of pixels, which start `stride` apart.
pub simd fn decode_strip(tiles: [u8], edit pixels: [Colour], stride: Size) {
  require tiles.size == lanes * tile_bytes, 3 * stride + strip_width <= pixels.size

  simd512.enable()
  var endpoints = [u32(0); lanes], indices = [u32(0); lanes]
  for lane in 0..lanes {
    word = tiles.load_le64(lane * tile_bytes)
    endpoints[lane] = u32.wrap(word)
    indices[lane] = u32(word >> 32)
  }

  // Each pixel is given all four of its tile's blends, and then picks one.
  var palettes = [[[u8(0); strip_width]; 4]; 3]
  for channel in 0..3 {
    outer = outer_blends(endpoints, channel)
    inner = inner_blends(outer)
    for x in 0..strip_width {
      palettes[channel][0][x] = u8(outer[x / 4 * 2])
      palettes[channel][1][x] = u8(inner[x / 4 * 2])
      palettes[channel][2][x] = u8(inner[x / 4 * 2 + 1])
      palettes[channel][3][x] = u8(outer[x / 4 * 2 + 1])
    }
  }

  for down in 0..tile_side {
    bits = index_line(indices, down)
    var values = [[u8(0); strip_width]; 3]
    for channel in 0..3 {
      for x in 0..strip_width { values[channel][x] = pick(palettes[channel], bits, x) }
    }

    edit line = pixels[down * stride..][..strip_width]
    for x in 0..strip_width { line[x] = Colour(values[0][x], values[1][x], values[2][x]) }
  }
}

inline fn pick(palette: [Line<u8>; 4], bits: Line<u8>, x: Int) -> u8 {
  require 0 <= x < strip_width

  is_odd = bits[x] & u8(1 << (2 * (x % tile_side))) != 0
  is_near_end = bits[x] & u8(2 << (2 * (x % tile_side))) != 0
  near_start = if is_odd { palette[1][x] } else { palette[0][x] }
  near_end = if is_odd { palette[3][x] } else { palette[2][x] }
  if is_near_end { near_end } else { near_start }
}
