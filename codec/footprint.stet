// Chooses two levels by a footprint, which is how many of level 0's pixels a screen pixel spans,
// and mixes their colours.

import ./address { full_weight }
import ./image { Colour }
import ./levels { LevelCount }

// In 256ths. Just below a power of two, a footprint's share rounds up to the whole.
pub type Share = Int where 0 <= it <= full_weight

// A level, and how much of the next one to mix with it.
pub data Detail { level: Int, next_share: Share }

// Rounding a share takes one more bit than it keeps, so a footprint is measured in 512ths.
const fraction_bits = 9
const one_pixel = 1 << fraction_bits

pub inline fn detail_at(footprint: F64, level_count: LevelCount) -> Detail {
  require footprint >= 0.0
  claim 0 <= result.level < level_count
  claim if result.next_share > 0 { result.level + 1 < level_count }

  // Scaling by a power of two is exact, so the only rounding is the share's.
  span = (footprint * one_pixel).to_int_clamped(one_pixel, one_pixel << (level_count - 1))
  level = (span >> (fraction_bits + 1)).bit_width()
  Detail { level, next_share: ((span >> level) - one_pixel + 1) >> 1 }
}

pub inline fn mix_levels(larger: Colour, smaller: Colour, share: Share) -> Colour {
  Colour(
    mix_channel(larger.red, smaller.red, share),
    mix_channel(larger.green, smaller.green, share),
    mix_channel(larger.blue, smaller.blue, share),
  )
}

inline fn mix_channel(larger: u8, smaller: u8, share: Share) -> u8 {
  claim -128 < 256 * result - ((256 - share) * larger + share * smaller) <= 128
  claim min(larger, smaller) <= result <= max(larger, smaller)

  u8(((full_weight - share) * larger + share * smaller + full_weight / 2) / full_weight)
}
