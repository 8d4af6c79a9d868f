// The sizes of a map's levels. Level 0 is the image, and each next one is about half as wide and
// half as high, until neither side can shrink.

import ./image { Side }
import ./tile { tile_bytes, tile_side }

pub type LevelCount = Int where 1 <= it <= 32

// How many tiles it takes to cover a side.
pub fn tiles_along(side: Side) -> Int { (side + tile_side - 1) / tile_side }

// How many bytes one row of tiles takes.
pub inline fn row_bytes(width: Side) -> Int { tiles_along(width) * tile_bytes }

pub inline fn level_tiles(width: Side, height: Side) -> Int {
  tiles_along(width) * tiles_along(height)
}

// This overflows for the largest sides, so code that tests a size starts from `level_tiles`.
pub inline fn level_bytes(width: Side, height: Side) -> Int {
  level_tiles(width, height) * tile_bytes
}

pub inline fn next_width(width: Side) -> Side { max(width >> 1, 1) }

// A map that has two rows keeps them, so that each pole has a row of its own.
pub inline fn next_height(height: Side) -> Side { max(height >> 1, min(height, 2)) }

pub fn count_levels(width: Side, height: Side) -> LevelCount {
  claim result == 1 + smaller_levels(width, height)

  // An importer proves this again, and its search doesn't find the induction alone.
  proof each_level_drops_a_bit(width, height)

  // After k halvings, the width can shrink if it began at 2 << k or more, and the height at 3 << k.
  1 + max(width / 2, height / 3).bit_width()
}

// The rest is the format's rule, in its own numbers. It checks the code above, so it's kept apart.

pub spec fn width_after(width: Side) -> Side {
  if width == 1 { 1 } else { width / 2 }
}

pub spec fn height_after(height: Side) -> Side {
  if height == 1 { 1 } else { max(height / 2, 2) }
}

pub spec fn level_width(width: Side, level: Int) -> Side {
  if level <= 0 { width } else { width_after(level_width(width, level - 1)) }
}

pub spec fn level_height(height: Side, level: Int) -> Side {
  if level <= 0 { height } else { height_after(level_height(height, level - 1)) }
}

// How many bytes the levels before this one take.
pub spec fn level_start(width: Side, height: Side, level: Int) -> Int {
  claim result >= 0

  if level <= 0 { return 0 }
  (across, down) = (level_width(width, level - 1), level_height(height, level - 1))
  level_start(width, height, level - 1) + 8 * across.ceil_div(4) * down.ceil_div(4)
}

// How many levels follow one of this size.
pub spec fn smaller_levels(width: Side, height: Side) -> Int {
  decreases width + height
  claim result >= 0

  if width == 1 and height <= 2 { return 0 }
  1 + smaller_levels(width_after(width), height_after(height))
}

// How many bytes those levels take.
pub spec fn smaller_bytes(width: Side, height: Side) -> Int {
  decreases width + height
  claim 0 <= result <= width * height + 8 * (width + height)

  if width == 1 and height <= 2 { return 0 }
  (across, down) = (width_after(width), height_after(height))
  8 * across.ceil_div(4) * down.ceil_div(4) + smaller_bytes(across, down)
}

proof fn each_level_drops_a_bit(width: Side, height: Side) {
  decreases width + height

  spec most = max(width / 2, height / 3)
  claim smaller_levels(width, height) == most.bit_width()

  if most > 0 {
    // A level halves `most`, which drops one of its bits.
    prove max(width_after(width) / 2, height_after(height) / 3) == most / 2
      and most.bit_width() == 1 + (most / 2).bit_width()

    // The levels after it drop the rest.
    each_level_drops_a_bit(width_after(width), height_after(height))
  }
}
