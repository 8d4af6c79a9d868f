// Chooses two levels by a footprint, which is how many of level 0's pixels a screen pixel spans,
// and mixes their colours.

import ./address { full_weight }
import ./image { Colour }
import ./levels { LevelCount }

// In 256ths. Just below a power of two, a footprint's share rounds up to the whole.
pub type Share = Int where 0 <= it <= full_weight

// A level, and how much of the next one to mix with it.
pub data Detail { level: Int, next_share: Share }

// Rounding a share takes one more bit than it keeps, so a footprint is measured in 512ths.
const fraction_bits = 9
const one_pixel = 1 << fraction_bits

pub inline fn detail_at(footprint: F64, level_count: LevelCount) -> Detail {
  require footprint >= 0.0
  claim 0 <= result.level < level_count
  claim if result.next_share > 0 { result.level + 1 < level_count }

  spec exact = max(in_512ths(footprint), 512)
  spec scale = 1 << result.level
  claim 512 * scale <= exact
  claim if result.level + 1 < level_count {
    exact < 1024 * scale and -scale < (512 + 2 * result.next_share) * scale - exact <= scale
  }

  span = in_512ths(footprint).clamp(one_pixel, one_pixel << (level_count - 1))
  level = (span >> (fraction_bits + 1)).bit_width()
  Detail { level, next_share: ((span >> level) - one_pixel + 1) >> 1 }
}

// Rounds down, and stops above the last level that any map has. Scaling by a power of two is exact.
inline fn in_512ths(footprint: F64) -> Int {
  (footprint * one_pixel).to_int_clamped(0, one_pixel << 32)
}

pub proof fn power_of_two_is_one_level(level: Size, level_count: LevelCount) {
  require level < level_count
  claim detail_at(F64(1 << level), level_count) == Detail { level, next_share: 0 }

  prove in_512ths(F64(1 << level)) == 512 << level
}

pub inline fn mix_levels(larger: Colour, smaller: Colour, share: Share) -> Colour {
  Colour(
    mix_by_share(larger.red, smaller.red, share),
    mix_by_share(larger.green, smaller.green, share),
    mix_by_share(larger.blue, smaller.blue, share),
  )
}

inline fn mix_by_share(larger: u8, smaller: u8, share: Share) -> u8 {
  claim -128 < 256 * result - ((256 - share) * larger + share * smaller) <= 128
  claim min(larger, smaller) <= result <= max(larger, smaller)

  u8(((full_weight - share) * larger + share * smaller + full_weight / 2) / full_weight)
}
