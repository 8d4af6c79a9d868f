// Compares the strip encoder with the plain one on half a million tiles.

import random
import tiletex { Colour, Image }
import ../examples/globe/planet

const width = 2048
const height = 1024

// A column of single tiles is too narrow for a strip, so the plain code encodes it.
fn compare(name: Str, source: Image) {
  stored = tiletex.encode(source)
  for column in 0..width / 4 {
    alone = tiletex.encode_by(4, height, (x, y) => source.pixel(4 * column + x, y))
    for row in 0..height / 4 {
      if stored.load_le64(16 + 8 * (row * width / 4 + column)) != alone.load_le64(16 + 8 * row) {
        panic("a strip's tile differs from the plain one")
      }
    }
  }

  Console.print("{name}: the same")
}

fn main() {
  compare("a planet", Image.filled_by(width, height, (x, y) => {
    planet.colour_at(1, F64(x) / width, F64(y) / height)
  }))

  var rng = random.new(1)
  compare("noise, from faint to strong", Image.filled_by(width, height, (x, y) => {
    spread = 1 + y * y / 4096
    values = [x, x / 3, x / 7].map(ramp => u8(ramp % (257 - spread) + rng.below(spread)))
    Colour(values[0], values[1], values[2])
  }))

  compare("the corners of the colour cube", Image.filled_by(width, height, (_, _) => {
    Colour(u8(255 * rng.below(2)), u8(255 * rng.below(2)), u8(255 * rng.below(2)))
  }))

  compare("nearly black and white", Image.filled_by(width, height, (_, _) => {
    low = 252 * rng.below(2)
    Colour(u8(low + rng.below(4)), u8(low + rng.below(4)), u8(low + rng.below(4)))
  }))
}
