# tiletex

A fixed-rate texture codec whose maps are sampled while they're still compressed. It suits a renderer that touches scattered points of a large map and has little memory, such as one that draws a spinning globe.

Each tile of 4 by 4 pixels takes 8 bytes: two RGB565 endpoint colours, and a 2-bit index for each pixel, which picks one of four blends of them. That's a sixth of the size of 8-bit RGB. It's lossy, and has no alpha. A map can also carry smaller levels of itself (mipmaps), so that it doesn't flicker when it's drawn small.

There's no checksum, since opening must stay quick. A flipped bit in a tile changes that tile's colours unnoticed. Nor is a damaged header noticed if it asks for as many tiles, as when a width of 5 becomes 7.

## Using it

Add this folder to your project with `stet add DIR local/tiletex`.

```stet
import local/tiletex { Colour, Image, Point }

fn main() {
  image = Image.filled_by(256, 128, (x, y) => Colour(u8(x), u8(2 * y), 90))
  stored = tiletex.encode(image)  // 16,400 bytes, to save or embed

  map = tiletex.open(stored)  // This borrows the bytes, and decodes nothing.
  Console.print("{map.pixel(200, 50)}")
  Console.print("{map.bilinear(1.25, 0.5)}")  // A turn and a quarter along the equator

  with_levels = tiletex.encode(image, with_levels: true)  // 21,880 bytes
  small = tiletex.open(with_levels)
  Console.print("{small.trilinear(1.25, 0.5, 6.0)}")  // For a screen pixel that spans 6 of the map's

  // Or say where a screen pixel lands, and where those to its right and below it do.
  (here, right, below) = (Point(0.25, 0.5), Point(0.27, 0.5), Point(0.25, 0.51))
  Console.print("{small.trilinear_from(here, right, below)}")  // Finds a footprint of 5.12
}
```

| Call | What it does |
|-|-|
| `encode(image)` | Compresses an `Image { width, height, pixels }`, on all cores. |
| `encode_by(width, height, (x, y) => colour)` | The same, for a map that's never held uncompressed. |
| `encode(…, with_levels: true)`, and the same for `encode_by` | Also stores the smaller levels, which usually add a third to the size. |
| `open(bytes)` | Reads only the header, and returns a `Texture` or fails with `Malformed`. To keep a map, keep its bytes, and open them when you need it. |
| `map.pixel(x, y)` | Reads one pixel, counted from the top left. |
| `map.nearest(u, v)` | Reads the pixel that a point lies in. |
| `map.bilinear(u, v)` | Mixes the four pixels around a point. |
| `map.trilinear(u, v, footprint)` | Mixes the `bilinear` colours of the two levels that suit a footprint. |
| `map.trilinear_from(point, a, b)` | The same at a `Point(u, v)`, with the footprint found from where two neighbouring screen pixels land. |
| `map.decode()` | Returns the whole `Image`, on all cores. |
| `map.level_count` | How many levels there are, which is 1 for a map without levels. |
| `map.level(k)` | Borrows level `k` as a map of its own, whose levels are that one and those after it. |

`u` goes from 0 at the left edge to 1 at the right, and wraps, so filtering crosses the seam. `v` goes from 0 at the top to 1 at the bottom, and stops at those poles. A pixel outside the map, or a `u` or `v` that's infinite or NaN, is the caller's mistake, and panics.

Level 0 is the image, and it's what `pixel`, `nearest`, `bilinear` and `decode` read. Each next level spans the same map with half the width and half the height, rounded down. The width stops at 1. The height stops at 2, so that each pole keeps a row of its own, though a height of 1 stays 1. The levels end when neither side can shrink. In a map or a level at most 4 high, the poles share tiles, and one can tint the other. A footprint is how many of level 0's pixels one screen pixel spans. Up to 1 it gives level 0, at 2^k it gives level k, and in between it mixes two levels. Anything beyond the last level's, including infinity, gives that level. A level that isn't there, or a footprint that's below 0 or NaN, panics too, though -0.0 counts as 0. NOTES.md says how each mix is rounded.

`trilinear_from` takes the longer of the steps from the point to its two neighbours as the footprint. The three points may be any finite numbers. A step down is the difference in `v`, which stops at the poles, times the height. A step across is the difference in `u`, times the width, times sin(πv) at the first point, since columns crowd together towards the poles. It's measured the short way round, so 0.999 and 0.001 are 0.002 apart, and the seam stays sharp. So a step spans at most half a turn, and a map that repeats across a distant plane needs a footprint from the caller, by `trilinear`. At the rim, where a neighbour misses the globe, pass the one on the other side, or the point again.

The format is described at the top of codec/header.stet and codec/tile.stet. It resembles BC1, but a GPU can't read it.

## In a program that must not panic

A program that begins with `must not panic` can be released if it calls `open` on any bytes, and reads the map by `pixel`, `nearest`, `bilinear`, `trilinear`, `trilinear_from`, `level` or `decode`. It only has to rule out the caller's mistakes above, as these tests do:

| Before you pass | Test that |
|-|-|
| a pixel | `0 <= x < map.width and 0 <= y < map.height` |
| a level | `0 <= k < map.level_count` |
| `u` and `v`, or a `Point` | `u.is_finite() and v.is_finite()`, or `point.is_finite()` |
| a footprint | `footprint >= 0.0` |

Pixel (0, 0), `map.level(map.level_count - 1)` and a point or a footprint that's written from constants need no test.

`encode` and `encode_by` can't be released under that line. A program that encodes can begin with `must only panic explicitly` instead, and keep `must not panic` at the top of the module that reads.

## The globe

    stet build examples/globe/main.stet -o tmp/globe && tmp/globe --seed 7

This invents a planet, and in a few seconds saves it turning on a desk as globe.png. That's an animated PNG of 35 MB, which a web browser will play. Its footprint grows towards the rim, where the surface slopes away (examples/globe/scene.stet).

## Speed

    stet build examples/bench.stet -o tmp/bench && tmp/bench

For a planet of 8192 by 4096 pixels, which comes back at a PSNR of 44.1 dB, on a busy x86-64 server with AVX-512:

| Work | Time |
|-|-|
| Encoding an image or a function, on four cores | 0.02 s |
| The same with levels, or at 8191 by 4095 with levels | 0.15 s |
| A full decode, on four cores | 0.004 s |
| 120 frames of a globe 1,000 pixels across, by `nearest`, on one core | 0.7 s |
| The same, by `bilinear` | 1.5 s |
| The same, by `trilinear` | 5.2 s |
| 100 million scattered calls of `pixel`, on one core | 1.1 s |
| The same, of `nearest` | 1.5 s |
| The same, of `bilinear` | 2.6 s |
| The same, of `trilinear`, with footprints scattered from 1 to 256 | 11 s |

For either job, `trilinear_from` takes from a tenth to a half longer than `trilinear`.

With only AVX2, encoding and decoding take about twice as long. They work on strips of 64 by 4 pixels (codec/strip/), and plain code handles the tiles that are left over, so a map that's narrower or shorter than a strip is several times slower for its size. Beyond its result, each needs only some stack on each thread. Encoding with levels also holds a band of each level's rows (codec/bands.stet), and needs about 4.5 MB beyond its result for this planet. Past 32,768 pixels across, that grows with the width.

## What's proved

Reading, of a map or any of its levels:

- `open` accepts exactly the data whose header and length add up, with or without levels.
- A map has as many levels as the format says, and `level` returns each one's own size and tiles.
- `pixel` returns the colour that a plain reading of its tile gives, for every map that opens, including in partial tiles.
- A full decode equals each pixel read alone.
- The shortcuts in `nearest` and `bilinear` never change a colour: at every point, each equals a plain version of a few lines.
- `nearest` returns the pixel that a point lies in, and `bilinear` mixes the four around it, each with its own weight. That holds across the seam, and at the poles and beyond them (proved.stet).
- `trilinear` picks the two levels around its footprint, and the weight that NOTES.md gives. Each channel lies between those levels' `bilinear` colours, and a footprint of 2^k gives exactly level k's (proved.stet). That the mix follows the weight is only tested.
- `trilinear_from` gives `trilinear`'s colour at its first point, for the footprint that it found. Swapping the neighbours never changes that colour, and if both are the point again, it's level 0's (proved.stet).
- That footprint is finite, and never less than the step down to a neighbour. The seam doesn't stretch a step along a row: from `u` = 0.999 to 0.001 counts as no more than 0.002 of the width (codec/footprint.stet). That a step across counts at all, and the footprint's exact size, are only tested.
- `open`, `level`, `pixel`, `nearest`, `bilinear`, `trilinear` and `trilinear_from` allocate nothing.
- No data can make those calls, `encode` or `decode` panic, apart from the caller's mistakes above and running out of memory. An importer that says `must not panic` proves that again for reading (test/any_reader.sh).

How `nearest` and `bilinear` find and mix their pixels (codec/address.stet and codec/corner_mix.stet):

- The pixel that's chosen for a point is the one that it lies in, to within a hundredth of a pixel.
- The two columns or rows that are mixed, with their weights, are centred on the point to the nearest 256th of a pixel, give or take a hundredth of that. Within half a pixel of a pole, and beyond it, there's only that pole's row.
- The two columns are always neighbours, with the first following the last at the seam. The two rows are neighbours or the same, and no point reads more than one row past the equator.
- Each channel of a mix is the weighted mean of its four pixels, rounded once, and is never outside their range.

Encoding:

- An encoded map takes 16 bytes, and 8 more for each tile of each level, whatever it shows. It opens, with the image's width and height, and with levels if they were asked for.
- No tile comes back with more error than its first guess, which NOTES.md defines. That's measured between the image's own pixels and what `pixel` returns from the encoded bytes (proved.stet), so it covers strips, partial tiles and where each tile is stored.
- The same holds on each level, against the image after it's shrunk that many times. Each channel of a shrunk pixel is the mean of those under it, weighted by area and rounded once, with halves going to the even number (codec/proofs/shrink.stet).
- A first guess's endpoints are within 4 of the two pixels that it took in red and blue, and within 2 in green.

### Where the proofs stop

- Which column a `u` picks is proved up to 10^15 turns either way. Beyond that, it's only proved to be in the map.
- The proofs from a point to its colour leave out near ties, which the floats may send either way. For `nearest`, that's within a fiftieth of a pixel of a pixel's edge. For `bilinear`, it's within a fiftieth of a step of halfway between two steps, which are 256ths of a pixel. The list on finding and mixing pixels still covers those points.
- The poles are only proved to read their own rows. In a level at most 4 high, those rows share tiles, so one pole's colours can tint the other's.
- `trilinear` first rounds its footprint down to a 512th of a pixel. That step is proved for powers of two, and otherwise tested, on both sides of every change of weight.
- The limits on a found footprint allow for rounding, of up to one part in 100,000 and a thousandth of a pixel. The one on the seam is for `u` from 0 up to 1.
- That reading allocates nothing is checked in this package's own native code, and not for JavaScript. To have it checked in your program, put `claim never allocates` on the function that samples.
- `encode` is proved for every image. `encode_by` has the same claims on its bytes, but Stet proves them only for the functions that this project passes to it.
- The proofs take a parallel loop to give what a plain loop would, as Stet promises.
- They're about calls that return, apart from those that rule out panics and allocation.

## What's only tested

- That the strip encoder gives the very same tiles as the plain one. Its first guesses and its measure of error are proved, but not its refits, which rely on floats being exact, or its endpoints for a flat tile, or how it breaks a tie. A slip there could change the bytes, but couldn't break the rules above.
- That each level's tiles are the very ones that encoding its image alone gives, against a model that holds whole images (test/support/model.stet).
- That shrinking never carries one pole's row to the other pole, and that in a map or a level over 4 high, one pole's colours never change the other's.
- That encoding 8192 by 4096 or 8191 by 4095 with levels needs under 8 MB beyond its result (test/memory.sh).
- That the bytes and a full decode are the same on 1, 2, 3, 4, 7 and 16 cores, and that `encode_by` asks for each pixel once, and for none outside the map (test/cores.sh).
- That `u` still wraps beyond 10^15 turns.
- That the footprint which `trilinear_from` finds is right to one part in a million, or a millionth of a pixel, on maps of any size, and that the seam stays sharp for slanted steps and on other turns (codec/footprint.tests).
- That the bits mean what the format says, against a decoder that reads one bit at a time.
- That an encoded map looks like the image. Refitting removes over a tenth of the error in noisy tiles, and a tile of one colour comes back within 1 in each channel.
- That a program which says `must not panic` is released. Its own release has to find the proof, so that's tried on a few programs, one of which makes every reading call on any bytes and numbers (test/any_reader.sh and test/releases.sh).
- The example.

## What's checked as it runs

A pixel outside the map, a `u` or `v` that isn't finite, a level that isn't there, a footprint that's below 0 or NaN, a width or a height that isn't from 1 to 2^32 - 1, and an `Image` with the wrong number of pixels each panic, unless the compiler can rule them out in the caller.
