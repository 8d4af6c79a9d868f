// Endpoints for a tile that's all of one colour, or nearly. An endpoint's own shades are up to 9
// apart, which shows as stripes in a sea, but a blend of two shades can land between them.

import ./block { Block }
import ./tile { Depth, Endpoints, Shades, blend, expand, tile_pixels }

pub const best_for_5_bits = best_shades(5)
pub const best_for_6_bits = best_shades(6)

// Their colour at index 1 is as near as can be to the pixels' mean.
pub simd fn flat_endpoints(pixels: Block) -> Endpoints {
  [red, green, blue] = pixels.channels
  Endpoints.of(
    best_for_5_bits[mean(red, pixels.is_inside)],
    best_for_6_bits[mean(green, pixels.is_inside)],
    best_for_5_bits[mean(blue, pixels.is_inside)],
  )
}

inline fn mean(channel: [u8; tile_pixels], is_inside: [Bool; tile_pixels]) -> u8 {
  require is_inside[0]

  var total: u32 = 0, count: u32 = 0
  for slot in 0..tile_pixels {
    invariant total <= 255 * count and min(slot, 1) <= count <= slot

    total += if is_inside[slot] { u32(channel[slot]) } else { 0 }
    count += if is_inside[slot] { 1 } else { 0 }
  }

  u8((total + count / 2) / count)
}

// For each value, the shades whose blend at index 1 is nearest to it. Shades that are close
// together are preferred, since their other blends then suit the pixels that differ a little.
fn best_shades(depth: Depth) -> [Shades; 256] {
  var best = [Shades { start: 0, end: 0 }; 256], misses = [256; 256]
  for gap in [0, 1, -1, 2, -2, 3, -3] {
    for start in max(0, -gap)..(1 << depth) - max(0, gap) {
      blended = blend(expand(start, depth), expand(start + gap, depth), 1)
      for value in 0..256 {
        miss = (value - blended).abs()
        if miss < misses[value] {
          misses[value] = miss
          best[value] = Shades { start, end: start + gap }
        }
      }
    }
  }

  best
}
