// Times the codec on an invented planet of 8 million pixels, and measures what it loses.

import parallel
import tiletex { Colour, Image }
import ./globe/planet

const width = 4096
const height = 2048
const samples = 30_000_000

fn main() {
  pixels = parallel.filled_by(width * height, at => {
    planet.colour_at(1, (F64(at % width) + 0.5) / width, (F64(at / width) + 0.5) / height)
  })

  source = Image { width, height, pixels }
  stored = timed("encode {width} by {height}", () => tiletex.encode(source))
  texture = tiletex.open(stored)
  decoded = timed("decode", () => texture.decode())

  // The sum is printed so that the compiler can't drop the work.
  var sum = 0
  sum += time_samples("pixel", (u, v) => texture.pixel(Int(u) % width, Int(v) % height))
  sum += time_samples("nearest", (u, v) => texture.nearest(F64(u) / 65_536, F64(v) / 65_536))
  sum += time_samples("bilinear", (u, v) => texture.bilinear(F64(u) / 65_536, F64(v) / 65_536))
  Console.print("{stored.size.with_commas()} bytes, PSNR {psnr(source, decoded).to_fixed(2)} dB")
  Console.print("sum of the samples: {sum}")
}

fn timed<T>(title: Str, work: fn() -> T) -> T {
  start = Clock.monotonic()
  answer = work()
  Console.print("{title}: {(Clock.monotonic() - start).ms()} ms")
  answer
}

// The points are scattered over the whole map, which is the worst case for the cache.
fn time_samples(name: Str, sample: fn(u16, u16) -> Colour) -> Int {
  timed("{samples.with_commas()} calls of {name}", () => {
    var state = u64(1), sum = 0
    for _ in 0..samples {
      state = state *% 6_364_136_223_846_793_005 +% 1
      colour = sample(u16(state >> 48), u16.wrap(state >> 32))
      sum += Int(colour.red) + colour.green + colour.blue
    }

    sum
  })
}

// The peak signal-to-noise ratio, in decibels.
fn psnr(source: Image, decoded: Image) -> F64 {
  var error = 0
  for at, a in source.pixels {
    b = decoded.pixels[at]
    for difference in [Int(a.red) - b.red, Int(a.green) - b.green, Int(a.blue) - b.blue] {
      error += difference * difference
    }
  }

  10.0 * (255.0 * 255.0 * F64(3 * source.pixels.size) / F64(error)).log10()
}
