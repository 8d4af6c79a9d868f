# Reviews

## 2027-01-07, after `trilinear_from`

No bug was found.

### What was tried
The callers were in a separate project, which added this one as README.md says.

- 1,000 images of up to 256 by 40 (noise, ramps, near-flat colours and many ties), against an independent model in exact fractions. It checked each level's tiles, rule 2, full decodes and 400,000 points by all four samplers, with huge, tiny and negative numbers. The builds were optimized, without AVX-512, and for development.
- Each of those maps cut short, extended, doubled, and with a bad version or size. All were refused.
- All 16.7 million flat colours, in whole and partial tiles. Each came back within 1.
- Encoding 65,536 by 32,768 with levels (14 s), and thin maps up to 2^30 + 5 long. Reading hand-made maps 2^32 - 1 wide or high. Encoding one that wide wasn't run to its end: a map of one row uses one core, and 2^30 pixels took 81 s.
- 32 encodes at once that each sample another map, and bytes at an odd address.
- README.md's example, its release in the importing project, the benchmark, and the globe, whose 72 frames are well formed.

### For the owner to decide
NOTES.md already names each of these.

1. **One pole can tint the other in the smallest levels.** Encode 2048 by 1024 with levels: the top half red on the left and green on the right, and the bottom half black. `trilinear(0.25, 1.0, 256.0)`, at the south pole, is black. With a footprint of 512 it's (74, 97, 0), an olive that comes wholly from the north. In a level at most 4 high, both poles share a tile's endpoints. It takes a footprint above an eighth of the height, so it could only show on a tiny globe or at the very rim. Is that allowed by rule 6, "one pole never bleeds into the other"?
2. **A step of nearly a whole turn counts as nearly none.** Take 64 by 32 with levels, in black and white columns, the point (0.5 / 64, 0.5), and one neighbour 0.99 or 1 further on in `u`. `trilinear_from` gives pure black, where the ticket's plain difference in `u` would give mid grey. That's the price of the sharp seam in NOTES.md's open question. It suits a globe, but a map that repeats across a distant plane would flicker.
3. **A damaged size can open without warning.** A 64 by 32 map without levels opens with its width and height swapped, and a 5 by 7 one with its width changed to 7. The owner has already declined a checksum.
