import random
import ./block { Extent }
import ../test/support/blocks { block_of, plain_distance }
import ./image { Colour }

fn plain_error(pixels: Block, stored: Tile) -> Int {
  var error = 0
  for slot in 0..16 {
    if pixels.is_inside[slot] {
      error += plain_distance(pixels.colour(slot), stored.colour(slot))
    }
  }

  error
}

fn first_error(pixels: Block) -> Int {
  plain_error(pixels, pixels.choose_indices(first_guess(pixels)).tile)
}

test "refitting never adds error" (columns: Extent, rows: Extent, colours: [Colour; 16]) {
  pixels = block_of(columns, rows, colours)
  expect plain_error(pixels, fit_tile(pixels)) <= first_error(pixels)
}

// Rounding matters most where the colours are close together. An encoder that never refitted would
// add no error either, so this also asks for a gain.
test "refitting removes over a tenth of the error, in faint noise and in strong" {
  spread = each(6, 20, 80, 256)
  var rng = random.new(1), before = 0, after = 0
  for _ in 0..200 {
    base = List.filled_by(3, _ => rng.below(257 - spread))
    pixels = Block(4, 4, (_, _) => {
      values = base.map(low => u8(low + rng.below(spread)))
      Colour(values[0], values[1], values[2])
    })

    error = plain_error(pixels, fit_tile(pixels))
    expect error <= first_error(pixels)
    before += first_error(pixels)
    after += error
  }

  expect after * 10 < before * 9
}

test "least squares recovers the endpoints that made the pixels" (made: Tile) {
  if made.indices % 0x5555_5555 == 0 { return }  // One index alone doesn't fix a line.
  pixels = Block(4, 4, (across, down) => made.colour(4 * down + across))
  unfitted = Tile { ..made, endpoints: Endpoints { start: 0, end: 0 } }
  expect refit_endpoints(pixels, unfitted) == made.endpoints
}

test "a line that leaves the range of a channel stops at its ends" {
  // Values of 10 and 245 at the middle indices ask for endpoints of -225 and 480.
  expect refit_channel([0, 1, 1, 0], [0, 10, 245, 0], 5) == Shades { start: 0, end: 31 }
}

test "a tile of any one colour comes back within 1 in each channel" {
  (columns, rows) = each((4, 4), (1, 1), (3, 2))
  for value in 0..256 {
    colour = Colour(u8(value), u8(value * 7 % 256), u8(255 - value))
    back = fit_tile(Block(columns, rows, (_, _) => colour)).colour(0)
    for (a, b) in [(colour.red, back.red), (colour.green, back.green), (colour.blue, back.blue)] {
      expect (Int(a) - b).abs() <= 1
    }
  }
}
