# Notes

## Open questions
None.

## Rules that must always hold
These hold for each level of a map, and for a sample with a footprint, whether it's given or found.

1. A pixel that's read alone is the same as that pixel in a full decode, even in a partial tile at an edge.
2. Refitting never leaves a tile with more error than its first guess, measured on the rounded colours that a reader gets back.
3. Data whose length or header doesn't add up is refused, and no data can crash the reader. A program that must not panic can open any bytes, read them in every way, and be released. It only has to rule out the caller's mistakes, which are always caught, and never turned into a colour.
4. A map's stored size depends only on its width, its height and whether it has levels.
5. Sampling allocates nothing.
6. The globe has no visible seam, and in a map or a level that's over 4 high, one pole never bleeds into the other. In one that's at most 4 high, the poles share tiles, and one may tint the other. This is about the poles' own rows, and not their hemispheres, which share the middle row of a level of odd height. So a map 6 high, white above and black below, ends in the greys 213 and 43.
7. Each channel of a sample with a footprint lies between those of the two levels' colours that it mixes. At a footprint of 2^k it's exactly level k's colour, if there is that level.
8. A sample that finds its own footprint has the colour that `trilinear` gives at its first point, for the footprint that was found. Swapping its two neighbours never changes that colour.

## Other rules
- A tile's error is the sum of the squared differences in red, green and blue, weighted equally, over the pixels that are inside the image.
- A tile's first guess takes the two pixels that lie furthest apart along an estimate of the colours' main axis, rounds them to endpoints, and gives each pixel the nearest blend. The estimate is the channels' covariance matrix, applied twice to the channel that varies most. A tie goes to the first pixel, or to red before green before blue.
- After the first guess, the encoder tries endpoints for the tile's mean colour, and then at most eight refits. It keeps each only if it has less error.
- In a partial tile, the indices of the pixels outside the image are written as 0, and ignored when read.
- A map without levels has version 1. One with levels has version 2, even if it's too small to have a second level. Any other version is refused.
- Blending and filtering work on the stored 8-bit values, with no gamma correction. `bilinear` places a point to the nearest 256th of a pixel, and rounds once, with halves going up.
- Each channel of a level's pixel is the mean of the uncompressed pixels under it in the level before, weighted by the area of each that it covers, and rounded once, with halves going to the even number.
- When a footprint f lies between 2^k and 2^(k+1), level k+1 has the weight f / 2^k - 1, to the nearest 256th. Each channel of the mix is rounded to the nearest, and in both roundings halves go up.
