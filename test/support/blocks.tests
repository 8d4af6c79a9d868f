// Pixels and endpoints for the tests in codec/, which work on one tile at a time.

import random
import ../../codec/block { Block, Extent }
import ../../codec/image { Colour }
import ../../codec/tile { Endpoints, pack_endpoint }

pub fn block_of(columns: Extent, rows: Extent, colours: [Colour; 16]) -> Block {
  Block(columns, rows, (across, down) => colours[4 * down + across])
}

pub fn plain_distance(a: Colour, b: Colour) -> Int {
  [(a.red, b.red), (a.green, b.green), (a.blue, b.blue)].sum(((x, y)) => (Int(x) - y).pow(2))
}

// A tile's pixels, of a kind that's hard on an encoder: from one colour to full noise, or just a
// few colours so that pixels tie, or the greatest contrast that there is.
pub fn any_pixels(edit rng: random.Rng) -> [Colour; 16] {
  kind = rng.below(5)
  spread = [1, 2, 3, 5, 9, 20, 80, 256][rng.below(8)]
  base = List.filled_by(3, _ => rng.below(257 - spread))
  var pixels = [Colour(0, 0, 0); 16]
  for slot in 0..16 {
    shared = rng.below(spread)
    values = base.map(low => match kind {
      0 => low + shared
      1 => 255 * (shared % 2) + (1 - 2 * (shared % 2)) * rng.below(1 + low % 3)
      2 => 255 * rng.below(2)
      else => low + rng.below(spread)
    })

    is_repeat = kind == 3 and slot > 2
    pixels[slot] = if is_repeat {
      pixels[rng.below(3)]
    } else {
      Colour(u8(values[0]), u8(values[1]), u8(values[2]))
    }
  }

  pixels
}

// Endpoints that have each pair of shades in each channel, with the start's and the end's green.
// The channels don't carry into each other, so these stand for every pair of endpoints.
pub fn endpoint_pairs() -> List<(Int, Int, Endpoints)> {
  List.filled_by(64 * 64, at => {
    (a, b) = (at / 64, at % 64)
    (start, end) = (pack_endpoint(a / 2, a, b % 32), pack_endpoint(b / 2, b, a % 32))
    (a, b, Endpoints { start, end })
  })
}
