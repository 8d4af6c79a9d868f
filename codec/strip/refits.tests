import random
import ../flat { flat_endpoints }
import ../guess { first_guess }
import ../../test/support/blocks { any_pixels, block_of }
import ../refit
import ../tile { Endpoints }

fn strip_of(tiles: [[Colour; 16]]) -> Strip {
  var strip = Strip()
  strip.load((across, down) => tiles[across / 4][4 * down + across % 4])
  strip
}

fn packed(endpoints: Endpoints) -> u32 { u32(endpoints.start) | (u32(endpoints.end) << 16) }

fn squares(pixels: [Colour]) -> Int {
  pixels.sum(colour => Int(colour.red).pow(2) + Int(colour.green).pow(2) + Int(colour.blue).pow(2))
}

// Each step is compared by itself, since a later one could hide its mistake.
test "each step gives every lane what the plain code gives its tile" (seed: u32) {
  var rng = random.new(seed)
  tiles = List.filled_by(lanes, _ => any_pixels(edit rng))
  strip = strip_of(tiles)
  var endpoints = [u32(0); lanes]
  for lane in 0..lanes { endpoints[lane] = u32(rng.below(1 << 32)) }

  (firsts, flats, words) = (first_guesses(strip), flat_guesses(strip), fit_strip(strip))
  for start in [firsts, flats, endpoints] {
    fits = strip.choose_indices(start)
    refits = refit_endpoints(strip, fits)
    for lane, pixels in tiles {
      block = block_of(4, 4, pixels)
      fit = block.choose_indices(Tile.from_word(start[lane]).endpoints)
      expect fits.indices[lane] == fit.tile.indices
      expect fits.costs[lane] + squares(pixels) == fit.error
      expect refits[lane] == packed(refit.refit_endpoints(block, fit.tile))
    }
  }

  for lane, pixels in tiles {
    block = block_of(4, 4, pixels)
    expect firsts[lane] == packed(first_guess(block))
    expect flats[lane] == packed(flat_endpoints(block))
    expect words[lane] == fit_tile(block).word()
  }
}

// These have the largest covariances, of either sign, and so the longest axes.
test "tiles that are split between two corners of the colour cube" {
  corners =
    List.filled_by(8, n => Colour(u8(255 * (n % 2)), u8(255 * (n / 2 % 2)), u8(255 * (n / 4))))
  (a, b) = (corners[each(0..8)], corners[each(0..8)])
  tiles = List.filled_by(lanes, lane => {
    var pixels = [a; 16]
    pixels[..lane].fill(b)
    pixels
  })

  for lane, word in fit_strip(strip_of(tiles)) {
    expect word == fit_tile(block_of(4, 4, tiles[lane])).word()
  }
}
