// Encodes maps of millions of pixels with levels, and compares them with the plain model.

import tiletex { Colour, Image }
import ./support/model { plain_levels }

fn noise(x: Int, y: Int) -> Colour {
  bits = (u64(x) *% 2_654_435_761 +% u64(y) *% 40_503 +% 1).rotate_right(7) *% 0x9e37_79b9_7f4a_7c15
  Colour(u8.wrap(bits >> 40), u8.wrap(x / 37 + Int(bits >> 60)), u8.wrap(y / 19 + Int(bits >> 62)))
}

fn check_levels(source: Image) {
  stored = tiletex.encode(source, with_levels: true)
  if stored != plain_levels(source) { panic("a level differs from its image encoded alone") }

  map = tiletex.open(stored)
  for number in 0..map.level_count {
    level = map.level(number)
    (x, y) = (level.width - 1, level.height / 2)
    (u, v) = ((F64(x) + 0.5) / F64(level.width), (F64(y) + 0.5) / F64(level.height))
    if map.trilinear(u, v, F64(1 << number)) != level.pixel(x, y) { panic("the wrong sample") }
  }

  Console.print("{map.width} by {map.height}: all {map.level_count} levels match the model")
}

fn main() {
  for (width, height) in [
    (2048, 1024),
    (4095, 2047),
    (3001, 1502),
    (70_001, 50),
    (1_000_003, 3),
    (3, 500_001),
  ] {
    check_levels(Image.filled_by(width, height, noise))
  }
}
