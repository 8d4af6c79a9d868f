// A plain model of levels, from the rules in NOTES.md alone.

import random
import tiletex { Colour }

pub fn grey(value: u8) -> Colour { Colour(value, value, value) }

pub fn plain_sizes(width: Int, height: Int) -> List<(Int, Int)> {
  var sizes: List<(Int, Int)> = [(width, height)], across = width, down = height
  while across > 1 or down > 2 {
    if across > 1 { across /= 2 }
    if down > 2 { down = max(down / 2, 2) }
    sizes.push((across, down))
  }

  sizes
}

pub fn header(version: u8, width: Int, height: Int) -> List<u8> {
  var stored = copy "tiletex".bytes
  stored.push(version)
  stored.put_le32(u32(width))
  stored.put_le32(u32(height))
  stored
}

// Makes one map with levels from a map of version 1 for each level.
pub fn joined(maps: [List<u8>]) -> List<u8> {
  var stored = header(2, maps[0].load_le32(8), maps[0].load_le32(12))
  for map in maps { stored.extend(map[16..]) }
  stored
}

// A map of version 1 for each level. Their tiles are random bits, so that no two look alike.
pub fn random_levels(width: Int, height: Int, seed: u32) -> List<List<u8>> {
  var rng = random.new(seed)
  plain_sizes(width, height).map(((across, down)) => {
    size = 8 * across.ceil_div(4) * down.ceil_div(4)
    header(1, across, down) + List.filled_by(size, _ => u8(rng.below(256)))
  })
}
