# Notes

## Open questions
- Should damage inside a tile be noticed? SPEC.md only asks that the length and the header add up. A checksum would make opening a map read all of it, so there is none, and a flipped bit changes the colours of one tile. Nor is a damaged width or height noticed if it needs as many tiles, as when 5 becomes 7.
- Should the first guess follow the colours' true main axis? SPEC.md doesn't say what the guess is, and it follows the estimate that's described below. A guess along the true axis beats the finished tile in about 1 in 2,500 of the planet's tiles, and 1 in 11 tiles of fully saturated noise. Keeping the better of those two would remove under 1% of the error, and would slow the encoder and change its bytes.

## Rules that must always hold
1. A pixel that I read alone is the same as that pixel in a full decode, even in a partial tile at an edge.
2. Refitting never leaves a tile with more error than its first guess, measured on the rounded colours that I get back.
3. Data whose length or header doesn't add up is refused, and no data can crash the reader.
4. A map's stored size depends only on its width and height.
5. Sampling allocates nothing.
6. The globe has no visible seam, and one pole never bleeds into the other.

## Other rules
- A tile's error is the sum of the squared differences in red, green and blue, weighted equally, over the pixels that are inside the image.
- The first guess in rule 2 takes the two pixels that lie furthest apart along an estimate of the colours' main axis, rounds them to endpoints, and gives each pixel the nearest blend. The estimate is the channels' covariance matrix, applied twice to the channel that varies most. A tie goes to the first pixel, or to red before green before blue.
- After the first guess, the encoder tries endpoints for the tile's mean colour, and then at most eight refits. It keeps each only if it has less error.
- The same image always encodes to the same bytes, whatever the number of cores.
- A width or a height is from 1 to 2^32 - 1, so there's no empty image.
- In a partial tile, the indices of the pixels outside the image are written as 0, and ignored when read.
- Blending and filtering work on the stored 8-bit values, with no gamma correction. `bilinear` places a point to the nearest 256th of a pixel, and rounds once, with halves going up.
