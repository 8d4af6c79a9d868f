# tiletex

A fixed-rate texture codec whose maps are sampled while they're still compressed. It suits a renderer that touches scattered points of a large map and has little memory, such as one that draws a spinning globe.

Each tile of 4 by 4 pixels takes 8 bytes: two RGB565 endpoint colours, and a 2-bit index for each pixel, which picks one of four blends of them. That's a sixth of the size of 8-bit RGB. It's lossy, and has no alpha, mipmaps or checksum.

## Using it

Add this folder to your project with `stet add DIR local/tiletex`.

```stet
import local/tiletex { Colour, Image }

fn main() {
  image = Image.filled_by(256, 128, (x, y) => Colour(u8(x), u8(2 * y), 90))
  stored = tiletex.encode(image)  // 16,400 bytes, to save or embed

  map = tiletex.open(stored)  // This borrows the bytes, and decodes nothing.
  Console.print("{map.pixel(200, 50)}")
  Console.print("{map.bilinear(1.25, 0.5)}")  // A turn and a quarter along the equator
}
```

| Call | What it does |
|-|-|
| `encode(image)` | Compresses an `Image { width, height, pixels }`, on all cores. |
| `encode_by(width, height, (x, y) => colour)` | The same, for a map that's never held uncompressed. |
| `open(bytes)` | Returns a `Texture` in constant time, or fails with `Malformed`. To keep a map, keep its bytes, and open them when you need it. |
| `map.pixel(x, y)` | Reads one pixel, counted from the top left. |
| `map.nearest(u, v)` | Reads the pixel that a point lies in. |
| `map.bilinear(u, v)` | Mixes the four pixels around a point. |
| `map.decode()` | Returns the whole `Image`, on all cores. |

`u` goes from 0 at the left edge to 1 at the right, and wraps, so filtering crosses the seam. `v` goes from 0 at the top to 1 at the bottom, and stops at those poles. A pixel outside the map, or a `u` or `v` that's infinite or NaN, is the caller's mistake, and panics.

The format is described at the top of codec/header.stet and codec/tile.stet. It resembles BC1, but a GPU can't read it.

## The globe

    stet build examples/globe/main.stet -o tmp/globe && tmp/globe --seed 7

This invents a planet, and in a few seconds saves it turning on a desk as globe.png. That's an animated PNG of 35 MB, which a web browser will play.

## Speed

    stet build examples/bench.stet -o tmp/bench && tmp/bench

For a planet of 8192 by 4096 pixels, which comes back at a PSNR of 44.1 dB, on a busy x86-64 server with AVX-512:

| Work | Time |
|-|-|
| Encoding an image or a function, on four cores | 0.03 s |
| A full decode, on four cores | 0.005 s |
| 120 frames of a globe 1,000 pixels across, by `nearest`, on one core | 1.1 s |
| The same, by `bilinear` | 2.2 s |
| 100 million scattered calls of `pixel`, on one core | 1.8 s |
| The same, of `nearest` | 2.7 s |
| The same, of `bilinear` | 4.7 s |

With only AVX2, encoding and decoding take about twice as long. They work on strips of 64 by 4 pixels (codec/strip/), and plain code handles the tiles that are left over, so a map that's narrower or shorter than a strip is several times slower for its size. Beyond its result, each needs only some stack on each thread.

## What's proved

- `pixel` returns the colour that a plain reading of its tile gives, for every map that opens, including in partial tiles.
- In the plain encoder, refitting never leaves a tile with more error than its first guess, measured on the rounded colours that the tile decodes to. It measures each refit, and keeps it only if it's better. Most tiles go through the strip encoder, for which this is only tested.
- `open` accepts exactly the data whose header and length add up.
- An encoded map takes 16 bytes, and 8 more for each tile, whatever it shows.
- `open`, `pixel`, `nearest` and `bilinear` allocate nothing.
- No data can make those four, `encode` or `decode` panic, apart from the caller's mistakes above and running out of memory.
- `nearest` gives the same colour as its plain version.
- In `bilinear`'s plain version, which handles the seam and the poles, the two columns that are chosen are always neighbours, with the first following the last. The two rows are neighbours or the same, so they never wrap from pole to pole.

## What's only tested

- That a full decode equals each pixel read alone.
- That the strip encoder gives the very same tiles as the plain one, and that each tile is given the right pixels and stored in the right place.
- That `bilinear` gives the same colour as its plain version.
- That `nearest` and `bilinear` land on the right pixels and weigh them correctly, against a plain filter in floats.
- That the bits mean what the format says, against a decoder that reads one bit at a time.
- That what `encode` writes opens again, and looks like the image. Refitting removes over a tenth of the error in noisy tiles, and a tile of one colour comes back within 1 in each channel.
- The example.
