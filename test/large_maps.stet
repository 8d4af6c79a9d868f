// Encodes maps of millions of pixels, with partial tiles at both edges, and reads all of each back.

import tiletex { Colour, Image }

// Slow ramps in each channel, which every tile can follow closely.
fn ramps(x: Int, y: Int) -> Colour { Colour(zigzag(x), zigzag(y), zigzag((x + y) / 3)) }

fn zigzag(n: Int) -> u8 { u8((n % 510 - 255).abs()) }

fn largest_difference(a: Colour, b: Colour) -> Int {
  max(max((Int(a.red) - b.red).abs(), (Int(a.green) - b.green).abs()), (Int(a.blue) - b.blue).abs())
}

fn main() {
  for (width, height) in [(3001, 1502), (1_000_003, 1), (2, 500_001), (4_200_001, 2)] {
    source = Image.filled_by(width, height, ramps)
    stored = tiletex.encode(source)
    if stored != tiletex.encode_by(width, height, ramps) { panic("two encodings differ") }

    map = tiletex.open(stored)
    decoded = map.decode()
    var worst = 0
    for y in 0..height {
      for x in 0..width {
        colour = decoded.pixel(x, y)
        (u, v) = ((F64(x) + 0.5) / F64(width), (F64(y) + 0.5) / F64(height))
        if [map.pixel(x, y), map.nearest(u, v), map.bilinear(u, v)] != [colour; 3] {
          panic("a sample differs from the full decode")
        }

        worst = max(worst, largest_difference(colour, source.pixel(x, y)))
      }
    }

    // Storing every pixel in 16 bits, at four times the size, would be off by up to 4.
    Console.print("{width} by {height}: a channel is off by at most {worst}")
    if worst > 4 { panic("too much was lost") }
  }
}
