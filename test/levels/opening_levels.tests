import sim
import tasks
import tiletex { open }
import ../support/helpers { SideUpTo40, grey, random_levels, random_map, white }
import ../support/model { header, joined }

test "each level is a map of its own, whose levels are that one and those after it" (
  width: SideUpTo40,
  height: SideUpTo40,
  seed: u32,
) {
  alone = random_levels(width, height, seed)
  stored = joined(alone)
  map = open(stored)
  expect map.level_count == alone.size
  expect map.decode() == open(alone[0]).decode()
  for first in 0..alone.size {
    level = map.level(first)
    expect level.level_count == alone.size - first
    expect level.nearest(0.3, 0.8) == open(alone[first]).nearest(0.3, 0.8)
    expect level.bilinear(0.3, 0.8) == open(alone[first]).bilinear(0.3, 0.8)
    for later in first..alone.size {
      expect level.level(later - first).decode() == open(alone[later]).decode()
    }
  }
}

test "a map without levels has one" {
  stored = random_map(5, 7, 1)
  map = open(stored)
  expect stored.size == 48 and map.level_count == 1
  expect map.level(0).decode() == map.decode()
}

test "a map opens where it lies inside a larger buffer" {
  tiles = List.filled_by(24, at => if at / 8 == 1 { u8(0) } else { 255 })
  buffer = concat(["abc", header(2, 4, 4), tiles, "defgh"])
  map = open(buffer[3..43])
  expect map.level_count == 3
  expect [-0.0, 1.25, 2.0].map(footprint => map.trilinear(0.5, 0.5, footprint))
    == [u8(255), 191, 0].map(grey)
  expect map.decode().pixels == List.filled(16, white)
}

test "a map with levels that's cut short anywhere, or runs on, is refused" {
  stored = joined(random_levels(5, 7, 1))
  expect stored.size == 64
  for size in 16..64 { expect open(stored[..size]) fails :missing_tiles }
  for extra in 1..=8 {
    expect open(stored + List.filled(extra, u8(0))) fails :trailing_bytes
  }
}

test "a version that doesn't match the length is refused" {
  tiles = List.filled(48, u8(0))
  expect open(header(1, 5, 7) + tiles) fails :trailing_bytes
  expect open(header(0, 5, 7) + tiles) fails :unknown_version(0)
  expect open(header(3, 5, 7) + tiles) fails :unknown_version(3)
  expect open(header(2, 5, 7) + tiles[..32]) fails :missing_tiles
}

test "the smallest and the largest headers with levels are refused" {
  expect open(header(2, 0, 4)) fails :no_pixels
  expect open(header(2, 4, 0)) fails :no_pixels
  expect open(header(2, 0xffff_ffff, 0xffff_ffff)) fails :missing_tiles
}

test "asking for a level that isn't there panics" {
  alone = random_levels(4, 4, 1)
  (stored, number) = each((joined(alone), 3), (joined(alone), -1), (alone[0], 1))
  sim.allow_panics(1)
  expect tasks.isolated(() => open(stored).level(number).width) fails tasks.StopReport { .. }
}
