# Notes

## Open questions
None.

## Rules that must always hold
These hold for each level of a map, and for a sample with a footprint, whether it's given or found.

1. A pixel that I read alone is the same as that pixel in a full decode, even in a partial tile at an edge.
2. Refitting never leaves a tile with more error than its first guess, measured on the rounded colours that I get back.
3. Data whose length or header doesn't add up is refused, and no data can crash the reader.
4. A map's stored size depends only on its width, its height and whether it has levels.
5. Sampling allocates nothing.
6. The globe has no visible seam, and in a map or a level that's over 4 high, one pole never bleeds into the other. In one that's at most 4 high, the poles share tiles, and one may tint the other, as part of the compression's loss.
7. Each channel of a sample with a footprint lies between those of the two levels' colours that it mixes. At a footprint of 2^k it's exactly level k's colour, if there is that level.
8. A sample that finds its own footprint has the colour that `trilinear` gives at its first point, for the footprint that was found.
9. Swapping its two neighbours never changes that colour.
10. A program that must not panic can open any bytes, read them in every way, and be released. It only has to rule out the caller's mistakes, which are always caught, and never turned into a colour.

## Other rules
- There's no checksum, since opening must stay quick. So a flipped bit in a tile changes that tile's colours unnoticed. Nor is a damaged header noticed if it asks for as many tiles, as when a width of 5 becomes 7.
- A tile's error is the sum of the squared differences in red, green and blue, weighted equally, over the pixels that are inside the image.
- The first guess in rule 2 takes the two pixels that lie furthest apart along an estimate of the colours' main axis, rounds them to endpoints, and gives each pixel the nearest blend. The estimate is the channels' covariance matrix, applied twice to the channel that varies most. A tie goes to the first pixel, or to red before green before blue.
- After the first guess, the encoder tries endpoints for the tile's mean colour, and then at most eight refits. It keeps each only if it has less error.
- The same image always encodes to the same bytes, whatever the number of cores.
- A width or a height is from 1 to 2^32 - 1, so there's no empty image.
- In a partial tile, the indices of the pixels outside the image are written as 0, and ignored when read.
- Blending and filtering work on the stored 8-bit values, with no gamma correction. `bilinear` places a point to the nearest 256th of a pixel, and rounds once, with halves going up.
- Level 0 is the image. Each next level has half the width and half the height, rounded down. The width stops at 1, the height stops at 2, and a height of 1 stays 1. The levels end when neither side can shrink.
- Every level spans the whole map. Each channel of a pixel is the mean of the uncompressed pixels under it in the level before, weighted by the area of each that it covers, and rounded once, with halves going to the even number.
- A map with levels has version 2, even if it's too small to have a second one. Each level's tiles are exactly those that encoding its image alone gives. A map without levels has version 1, and one level. Any other version is refused.
- Encoding from a function asks for each pixel once, with or without levels. For 8192 by 4096, or 8191 by 4095, on four cores, it needs under 8 MB beyond its result.
- Opening a map, or taking one of its levels, reads no tiles and copies nothing. A level is a map of its own, whose levels are that one and those after it. Reads without a footprint work on a map's level 0.
- A footprint up to 1 gives level 0's `bilinear` colour. A footprint f from 2^k up to 2^(k+1) mixes those of levels k and k+1, and the latter's weight is f / 2^k - 1, to the nearest 256th. Each channel of the mix is rounded to the nearest, and in both roundings halves go up. If k is the last level, any footprint from 2^k up gives its colour, including infinity.
- A level that isn't there, or a footprint that's below 0 or NaN, is the caller's mistake. A footprint of -0.0 counts as 0.
- A sample that finds its own footprint takes a point and two neighbours. The step to a neighbour is measured in level 0's pixels. Down, it's the difference in v, times the height, where a v below 0 counts as 0 and one above 1 as 1. Across, it's the difference in u the short way round, which is at most half a turn, times the width, times sin(πv) at the first point. The footprint is the length of the longer step, right to one part in a million, or a millionth of a pixel if that's more.
- Those three points may be any finite numbers, and may be the same. One that's infinite or NaN is the caller's mistake, even on a map without levels.
- On the levels, rule 6 is about the poles' own rows, and not their hemispheres. A level of odd height has a row across the equator, which both halves of the next one share. So a map 6 high, white above and black below, ends in the greys 213 and 43.
