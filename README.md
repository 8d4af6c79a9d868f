# tiletex

tiletex is a Stet package that compresses an image to a sixth of the size of 8-bit RGB, and then reads any point of it without decompressing the rest. It suits a renderer that touches scattered points of a large map and has little memory, such as one that draws a spinning globe.

Each tile of 4 by 4 pixels takes 8 bytes. It holds two RGB565 endpoint colours, and a 2-bit index for each pixel, which picks one of four blends of them. The compression is lossy, and there's no alpha. A map can also carry smaller levels of itself (mipmaps), so that it doesn't flicker when it's drawn small.

## Trying it

If this package is in a folder named tiletex, make a project beside it, and add the package to that.

```sh
stet new viewer tool empty
cd viewer
stet add ../tiletex local/tiletex
```

Replace src/main.stet with this program, which compresses a gradient and reads four colours from it.

```stet
import local/tiletex { Colour, Image, Point }

fn main() {
  image = Image.filled_by(256, 128, (x, y) => Colour(u8(x), u8(2 * y), 90))
  stored = tiletex.encode(image)  // 16,400 bytes, to save or embed

  map = tiletex.open(stored)  // This borrows the bytes, and decodes nothing.
  Console.print("{map.pixel(200, 50)}")
  Console.print("{map.bilinear(1.25, 0.5)}")  // A turn and a quarter along the equator

  with_levels = tiletex.encode(image, with_levels: true)  // 21,880 bytes
  small = tiletex.open(with_levels)
  Console.print("{small.trilinear(1.25, 0.5, 6.0)}")  // For a screen pixel that spans 6 of the map's

  // Or say where a screen pixel lands, and where those to its right and below it do.
  (here, right, below) = (Point(0.25, 0.5), Point(0.27, 0.5), Point(0.25, 0.51))
  Console.print("{small.trilinear_from(here, right, below)}")  // Finds a footprint of 5.12
}
```

Run it with `stet run`, and it prints these lines. The first pixel went in as (200, 100, 90), so it shows the loss.

```text
Colour { red: 201, green: 98, blue: 90 }
Colour { red: 64, green: 128, blue: 90 }
Colour { red: 66, green: 126, blue: 90 }
Colour { red: 66, green: 126, blue: 90 }
```

`stet run` doesn't optimize, so use `stet build` for a large map.

## The calls

| Call | What it does |
|-|-|
| `encode(image)` | Compresses an `Image { width, height, pixels }`, on all cores. The same image always gives the same bytes. |
| `encode_by(width, height, (x, y) => colour)` | The same, for a map that's never held uncompressed. |
| `encode(…, with_levels: true)`, and the same for `encode_by` | Also stores the smaller levels, which usually add a third to the size. |
| `open(bytes)` | Reads only the header, copies nothing, and returns a `Texture` or fails with `Malformed`. To keep a map, keep its bytes, and open them when you need it. |
| `map.pixel(x, y)` | Reads one pixel, counted from the top left. |
| `map.nearest(u, v)` | Reads the pixel that a point lies in. |
| `map.bilinear(u, v)` | Mixes the four pixels around a point. |
| `map.trilinear(u, v, footprint)` | Mixes the `bilinear` colours of the two levels that suit a footprint. |
| `map.trilinear_from(point, a, b)` | The same at a `Point(u, v)`, with the footprint found from where two neighbouring screen pixels land. |
| `map.decode()` | Returns the whole `Image`, on all cores. |
| `map.level_count` | How many levels there are, which is 1 for a map without levels. |
| `map.level(k)` | Borrows level `k` as a map of its own, whose levels are that one and those after it. It copies nothing, and reads no tiles. |

**Points.** `u` goes from 0 at the left edge to 1 at the right, and wraps, so filtering crosses the seam. `v` goes from 0 at the top to 1 at the bottom, and stops at those poles.

**Levels.** Level 0 is the image, and it's what `pixel`, `nearest`, `bilinear` and `decode` read. Each next level spans the same map with half the width and half the height, rounded down. The width stops at 1. The height stops at 2, so that each pole keeps a row of its own, though a height of 1 stays 1. The levels end when neither side can shrink.

**Footprints.** A footprint is how many of level 0's pixels one screen pixel spans. Up to 1 it gives level 0, at 2^k it gives level k, and in between it mixes two levels. Anything beyond the last level's, including infinity, gives that level. NOTES.md says how each mix is weighted and rounded.

**Finding a footprint.** `trilinear_from` takes the longer of the steps from the point to its two neighbours. A step down is the difference in `v`, which stops at the poles, times the height. A step across is the difference in `u`, times the width, times sin(πv) at the first point, since columns crowd together towards the poles. It's measured the short way round, so 0.999 and 0.001 are 0.002 apart, and the seam stays sharp. The three points may be any finite numbers. At the rim, where a neighbour misses the globe, pass the one on the other side, or the point again.

**The caller's mistakes.** Each of these panics, and is checked as the program runs, unless the compiler can rule it out:

- a pixel outside the map, or a level that isn't there
- a `u` or a `v` that's infinite or NaN
- a footprint that's below 0 or NaN, though -0.0 counts as 0
- a width or a height that isn't from 1 to 2^32 - 1, or a map of over 2^56 pixels
- an `Image` with the wrong number of pixels

## What it doesn't do

- There's no checksum, since opening must stay quick. A flipped bit in a tile changes that tile's colours unnoticed. Nor is a damaged header noticed if it asks for as many tiles, as when a width of 5 becomes 7.
- In a map or a level that's at most 4 high, the poles share tiles, so one pole's colours can tint the other's.
- A step in `trilinear_from` spans at most half a turn. So a map that repeats across a distant plane needs a footprint from the caller, by `trilinear`.
- The format resembles BC1, but a GPU can't read it. It's described at the top of codec/header.stet and codec/tile.stet.

## What's proved

These promises hold for a map and for each of its levels, within the limits in the next section.

1. **A pixel that's read alone equals that pixel in a full decode,** even in a partial tile at an edge. Both are the colour that a plain reading of its tile gives.
2. **Bad data is refused, and can't crash a reader.** `open` accepts exactly the data whose header and length add up. No data can make a reading call or `encode` panic, apart from the caller's mistakes and running out of memory.
3. **Sampling allocates nothing,** and nor do `open` and `level`.
4. **A map's size doesn't depend on what it shows.** It takes 16 bytes, and 8 more for each tile of each level. What `encode` writes always opens, with the image's size, and with levels if they were asked for.
5. **Refitting never adds error.** No tile comes back with more error than the encoder's first guess, which NOTES.md defines. That's measured between the image's own pixels and what `pixel` returns from the encoded bytes. A smaller level is measured against the shrunk image, each of whose pixels is the mean of those under it.
6. **The seam doesn't show.** `nearest` returns the pixel that a point lies in, and `bilinear` gives the weighted mean of the four around it, in the same way across the seam as anywhere else. At a pole and beyond it, they read only that pole's row.
7. **A footprint mixes the right two levels.** Each channel of `trilinear`'s colour lies between those levels' `bilinear` colours, and a footprint of 2^k gives exactly level k's. A map has as many levels as the format says, each with its own size and tiles.
8. **`trilinear_from` gives `trilinear`'s colour** at its first point, for the footprint that it found. Swapping the neighbours never changes that colour, and if both are the point again, it's level 0's. The footprint is never less than the step down to a neighbour, and the seam doesn't stretch a step along a row.

The exact statements are the claims in tiletex.stet and proved.stet, and the finer ones are beside their code in codec/.

### Where the proofs stop

- **Far turns.** Which column a `u` picks is proved up to 10^15 turns either way. Beyond that, it's only proved to be in the map.
- **Near ties.** Promise 6 leaves out the points that the floats may round either way. For `nearest`, those are within a fiftieth of a pixel of a pixel's edge. For `bilinear`, which places a point to a 256th of a pixel, they're within a fiftieth of that unit of halfway between two places. Such a point is still proved to be placed within 0.51 of the unit.
- **The poles.** It's only proved which rows they read, and not that one pole's colours stay out of the other's.
- **Footprints.** `trilinear` first rounds its footprint down to a 512th of a pixel, and that step is only proved for powers of two. The limits in promise 8 allow for rounding, of up to one part in 100,000 and a thousandth of a pixel, and the one on the seam is for `u` from 0 up to 1.
- **Allocation.** Promise 3 is checked in this package's own native code, and not for JavaScript. To have it checked in your program, put `claim never allocates` on the function that samples.
- **`encode_by`.** It has the same claims on its bytes as `encode`, which is proved for every image. But Stet proves them only for the functions that this project passes to it.
- **What's assumed.** The proofs take a parallel loop to give what a plain loop would, as Stet promises. They're about calls that return, apart from those that rule out panics and allocation.

## What's only tested

- **An encoded map looks like the image.** Refitting removes over a tenth of the error in noisy tiles, and a tile of one colour comes back within 1 in each channel.
- **A program that must not panic is released.** Its own release has to find the proof, so that's tried on a few programs, one of which makes every reading call on any bytes and numbers.
- **One pole never changes the other's colours** in a map or a level that's over 4 high, and shrinking never carries one pole's row to the other pole.
- **The bytes are always the same.** They and a full decode are compared on 1, 2, 3, 4, 7 and 16 cores. The vector encoder gives the very tiles that the plain one does, and each level has the tiles that encoding its image alone gives. The bits mean what the format says, against a decoder that reads one bit at a time.
- **Encoding needs little memory.** With levels, 8192 by 4096 or 8191 by 4095 needs under 8 MB beyond its result, on four cores. `encode_by` asks for each pixel once, and for none outside the map.
- **Samples are accurate where the proofs stop.** `u` still wraps beyond 10^15 turns, and the mix of two levels follows the weight that NOTES.md gives. The footprint that `trilinear_from` finds, including its step across, is right to one part in a million, or a millionth of a pixel if that's more. The seam stays sharp for slanted steps and on other turns.
- **The examples work.** The program above is run as it's shown, and the globe below has tests of its own.

## In a program that must not panic

A program that begins with `must not panic` can be released if it calls `open` on any bytes, and reads the map by `pixel`, `nearest`, `bilinear`, `trilinear`, `trilinear_from`, `level` or `decode`. It only has to rule out the caller's mistakes above, as these tests do.

| Before you pass | Test that |
|-|-|
| a pixel | `0 <= x < map.width and 0 <= y < map.height` |
| a level | `0 <= k < map.level_count` |
| `u` and `v`, or a `Point` | `u.is_finite() and v.is_finite()`, or `point.is_finite()` |
| a footprint | `footprint >= 0.0` |

Pixel (0, 0), `map.level(map.level_count - 1)` and a point or a footprint that's written from constants need no test.

`encode` and `encode_by` can't be released under that line. A program that encodes can begin with `must only panic explicitly` instead, and keep `must not panic` at the top of the module that reads.

## The globe

To see the package at work, run this in its folder:

    stet build examples/globe/main.stet -o tmp/globe && tmp/globe --seed 7

This invents a planet, and in a few seconds saves it turning on a desk as globe.png. That's an animated PNG of 35 MB, which a web browser will play. Its footprint grows towards the rim, where the surface slopes away (examples/globe/scene.stet).

## Speed

To time the package, run this in its folder:

    stet build examples/bench.stet -o tmp/bench && tmp/bench

These times are from a busy x86-64 server with AVX-512. They're for a planet of 8192 by 4096 pixels, which comes back at a PSNR of 44.1 dB.

| Work | Time |
|-|-|
| Encoding an image or a function, on four cores | 0.02 s |
| The same with levels, or at 8191 by 4095 with levels | 0.15 s |
| A full decode, on four cores | 0.004 s |
| 120 frames of a globe 1,000 pixels across, by `nearest`, on one core | 0.7 s |
| The same, by `bilinear` | 1.5 s |
| The same, by `trilinear` | 5.2 s |
| 100 million scattered calls of `pixel`, on one core | 1.1 s |
| The same, of `nearest` | 1.5 s |
| The same, of `bilinear` | 2.6 s |
| The same, of `trilinear`, with footprints scattered from 1 to 256 | 11 s |

For either job, `trilinear_from` takes from a tenth to a half longer than `trilinear`.

With only AVX2, encoding and decoding take about twice as long. They work on strips of 64 by 4 pixels (codec/strip/), and plain code handles the tiles that are left over, so a map that's narrower or shorter than a strip is several times slower for its size. Beyond its result, each needs only some stack on each thread. Encoding with levels also holds a band of each level's rows (codec/bands.stet), and needs about 4.5 MB beyond its result for this planet. Past 32,768 pixels across, that grows with the width.

## Working on it

tiletex.stet has the public calls, and codec/ has what they're made of. Each file there begins by saying what's in it. NOTES.md has the rules that a change must keep, and test/README.md says where a test goes.

Before a change lands, it has to pass `stet prove --thorough`, and then `stet test --thorough --scripts`.
