// The sampler's arithmetic. It's `Tile.colour` in fewer instructions, which lets the processor wait
// for the memory of several scattered samples at once.

import ./address { Weight, full_weight }
import ./image { Colour }
import ./tile { BlendIndex, Endpoints }

// All that's stored for one pixel.
pub data Texel { endpoints: Endpoints, index: BlendIndex }

const all_shares = full_weight * full_weight

// One channel of a square's four corners.
type Lanes = [LaneValue; 4]
type LaneValue = u32 where it <= 255

// Mixes a square's corners, which go row by row, and rounds only at the end. In a `simd fn`, each
// corner is decoded in a lane of its own.
pub inline fn mix(corners: [Texel; 4], across: Weight, down: Weight) -> Colour {
  [a, b, c, d] = corners
  starts: [u32; 4] = [a.endpoints.start, b.endpoints.start, c.endpoints.start, d.endpoints.start]
  ends: [u32; 4] = [a.endpoints.end, b.endpoints.end, c.endpoints.end, d.endpoints.end]
  indices = [u32(a.index), u32(b.index), u32(c.index), u32(d.index)]
  (left, right) = (u32(full_weight - across), u32(across))
  (upper, lower) = (u32(full_weight - down), u32(down))
  shares = [upper * left, upper * right, lower * left, lower * right]

  var reds: Lanes = [0; 4], greens: Lanes = [0; 4], blues: Lanes = [0; 4]
  for k in 0..4 {
    reds[k] = lane_blend(lane_red(starts[k]), lane_red(ends[k]), indices[k])
    greens[k] = lane_blend(lane_green(starts[k]), lane_green(ends[k]), indices[k])
    blues[k] = lane_blend(lane_blue(starts[k]), lane_blue(ends[k]), indices[k])
  }

  Colour(mix_channel(shares, reds), mix_channel(shares, greens), mix_channel(shares, blues))
}

inline fn mix_channel(shares: [u32; 4], values: Lanes) -> u8 {
  u8((weighted_total(shares, values) + all_shares / 2) / all_shares)
}

inline fn weighted_total(shares: [u32; 4], values: Lanes) -> u32 {
  require Int(shares[0]) + shares[1] + shares[2] + shares[3] == all_shares
  claim result <= 255 * all_shares

  var total: u32 = 0
  for k in 0..4 { total += shares[k] * values[k] }
  total
}

// These stay within 32 bits, so that four lanes fit in any processor's vectors.
inline fn lane_red(endpoint: u32) -> u32 { ((endpoint >> 11) * 33) >> 2 }
inline fn lane_green(endpoint: u32) -> u32 { (((endpoint >> 5) & 63) * 65) >> 4 }
inline fn lane_blue(endpoint: u32) -> u32 { ((endpoint & 31) * 33) >> 2 }

inline fn lane_blend(start: u32, end: u32, index: u32) -> LaneValue {
  require start <= 255, end <= 255, index <= 3

  ((start * (3 - index) + end * index + 1) * 683) >> 11
}
