// Colours, images and stored maps for tests.

import random
import tiletex { Colour, Image, Side }
import ./model { header, plain_sizes }

// Three tiles and a partial one, which gives every shape of edge.
pub type SideUpTo13 = Int where 1 <= it <= 13

// Enough for six levels, of odd and even sizes.
pub type SideUpTo40 = Int where 1 <= it <= 40

pub const black = Colour(0, 0, 0)
pub const white = Colour(255, 255, 255)
pub const red = Colour(255, 0, 0)
pub const green = Colour(0, 255, 0)
pub const blue = Colour(0, 0, 255)

pub fn grey(value: u8) -> Colour { Colour(value, value, value) }

pub fn grey_image(width: Side, height: Side, values: [u8]) -> Image {
  Image { width, height, pixels: values.map(grey) }
}

// A map of version 1 that has these tiles, whether or not they suit its size.
pub fn stored_map(width: Int, height: Int, words: [u64]) -> List<u8> {
  var stored = header(1, width, height)
  for word in words { stored.put_le64(word) }
  stored
}

// A map of version 1 whose tiles are random bits, including ones that no encoder would write.
pub fn random_map(width: Int, height: Int, seed: u32) -> List<u8> {
  random_levels(width, height, seed)[0]
}

// Such a map for each level, so that no two levels look alike.
pub fn random_levels(width: Int, height: Int, seed: u32) -> List<List<u8>> {
  var rng = random.new(seed)
  plain_sizes(width, height).map(((across, down)) => {
    size = 8 * across.ceil_div(4) * down.ceil_div(4)
    header(1, across, down) + List.filled_by(size, _ => u8(rng.below(256)))
  })
}

pub fn random_image(width: Side, height: Side, seed: u32) -> Image {
  var rng = random.new(seed)
  Image.filled_by(
    width,
    height,
    (_, _) => Colour(u8(rng.below(256)), u8(rng.below(256)), u8(rng.below(256))),
  )
}
