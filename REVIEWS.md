# Reviews

The owner has since decided items 1 to 4 below, and NOTES.md has the rules.

## 2027-01-07, after `trilinear_from`

No bug was found.

### What was tried
The callers were in a separate project, which added this one as README.md says.

- 1,000 images of up to 256 by 40 (noise, ramps, near-flat colours and many ties), against an independent model in exact fractions. It checked each level's tiles, rule 2, full decodes and 400,000 points by all four samplers, with huge, tiny and negative numbers. The builds were optimized, without AVX-512, and for development.
- Each of those maps cut short, extended, doubled, and with a bad version or size. All were refused.
- All 16.7 million flat colours, in whole and partial tiles. Each came back within 1.
- Encoding 65,536 by 32,768 with levels (14 s), and thin maps up to 2^30 + 5 long. Reading hand-made maps 2^32 - 1 wide or high. Encoding one that wide wasn't run to its end: a map of one row uses one core, and 2^30 pixels took 81 s.
- 32 encodes at once that each sample another map, and bytes at an odd address.
- README.md's example, its release in the importing project, the benchmark, and the globe, whose 72 frames are well formed.

### For the owner to decide
NOTES.md already names each of these.

1. **One pole can tint the other in the smallest levels.** Encode 2048 by 1024 with levels: the top half red on the left and green on the right, and the bottom half black. `trilinear(0.25, 1.0, 256.0)`, at the south pole, is black. With a footprint of 512 it's (74, 97, 0), an olive that comes wholly from the north. In a level at most 4 high, both poles share a tile's endpoints. It takes a footprint above an eighth of the height, so it could only show on a tiny globe or at the very rim. Is that allowed by rule 6, "one pole never bleeds into the other"?
2. **A step of nearly a whole turn counts as nearly none.** Take 64 by 32 with levels, in black and white columns, the point (0.5 / 64, 0.5), and one neighbour 0.99 or 1 further on in `u`. `trilinear_from` gives pure black, where the ticket's plain difference in `u` would give mid grey. That's the price of the sharp seam in NOTES.md's open question. It suits a globe, but a map that repeats across a distant plane would flicker.
3. **A damaged size can open without warning.** A 64 by 32 map without levels opens with its width and height swapped, and a 5 by 7 one with its width changed to 7. The owner has already declined a checksum.

## 2027-01-07, a second review of the same code

No bug was found. The three questions above still stand.

### What was tried
Only what the first review left out, with callers in a separate project.

- 14 noisy maps of 8 to 23 million pixels, from 1 by 8,000,003 to 8,000,003 by 1, most of them many bands high. Every level had the tiles of an independently shrunk image, and each full decode equalled its pixels read alone. The slowest encode took 2.3 s.
- Encoding 2^32 - 1 by 1 without levels, to its end (7 minutes). 4 million of its pixels came back exactly, by `pixel`, `nearest` and `bilinear`.
- Encodes in a canceled task, past a deadline, under limits on time and memory, beside others whose function panics, and inside another encode's function. Each gave the right bytes or was stopped.
- Whole globes drawn by `trilinear_from`, at three sizes and five tilts, including straight down on each pole. Moving the map's seam by half a turn changed no pixel.
- Tiles with a known answer: two colours, a single dot, greys, and the decodes of random tiles. The worst channel was off by 33. Decoding and encoding again 20 times changed about 1 pixel in 7,500 of a noisy map, and then settled.
- A C program that calls it on a 64 KB stack, with the map in read-only memory between unmapped pages, and also under valgrind. There was no stray access or leak in 692,000 samples at edges and extremes.
- The project's tests as JavaScript and as Wasm, a map encoded at build time, an embedded one, a release that uses `encode_by`, and `stet prove deps` in the importer. ARM, Mac and Windows builds couldn't be made here.
- The example's lowest and highest seeds, bad arguments, two runs at once, and a globe.png that's a folder or a link.

### For the owner to decide
4. **A program that says `must not panic` can't be released with this package.** Put that line above a `main` that only opens an embedded map and prints `map.pixel(0, 0).red`. `stet release` refuses it with "`open` may panic", and does the same for `level`, `trilinear_from`, `encode` and `encode_by`. No panic was seen, and README.md doesn't promise that this line works, but its "No data can make those calls … panic" could lead a user to expect it. The same program is released with `must only panic explicitly`, or with `claim never panics` on the function that reads the map. Should the package support that line, or README.md say that it doesn't?
