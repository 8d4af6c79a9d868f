// Colours, images and stored maps for tests.

import random
import tiletex { Colour, Image, Side }
import ./model { header, plain_sizes }

pub fn grey(value: u8) -> Colour { Colour(value, value, value) }

// A map of version 1 for each level. Their tiles are random bits, so that no two look alike.
pub fn random_levels(width: Int, height: Int, seed: u32) -> List<List<u8>> {
  var rng = random.new(seed)
  plain_sizes(width, height).map(((across, down)) => {
    size = 8 * across.ceil_div(4) * down.ceil_div(4)
    header(1, across, down) + List.filled_by(size, _ => u8(rng.below(256)))
  })
}

pub fn random_image(width: Side, height: Side, seed: u32) -> Image {
  var rng = random.new(seed)
  Image.filled_by(
    width,
    height,
    (_, _) => Colour(u8(rng.below(256)), u8(rng.below(256)), u8(rng.below(256))),
  )
}
