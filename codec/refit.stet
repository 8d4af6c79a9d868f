// Improves on a tile's first guess, by choosing indices and refitting the endpoints in turn.
// It's all done in integers, so every machine gets the same tile.

import ./block { Block }
import ./flat { flat_endpoints }
import ./guess { first_guess }
import ./tile { Depth, Endpoints, Shade, Shades, Tile, blend, expand, tile_pixels }

// This bounds a tile's time. Nearly all tiles stop improving long before it.
pub const max_refits = 8

// A total for each index: of the pixels that have it, or of one of their channels.
type Totals = [u16; 4]

// The rule for every tile that's stored. Its first guess gives each pixel the nearest blend.
pub spec fn is_no_worse_than_guess(pixels: Block, stored: Tile) -> Bool {
  opaque

  pixels.error(stored) <= pixels.least_error(first_guess(pixels))
}

pub fn fit_tile(pixels: Block) -> Tile {
  claim is_no_worse_than_guess(pixels, result)

  var best = pixels.choose_indices(first_guess(pixels))

  // A guess whose endpoints round to the same colour gives least squares no line to work on.
  as_flat = pixels.choose_indices(flat_endpoints(pixels))
  if as_flat.error < best.error { best = as_flat }

  for _ in 0..max_refits {
    endpoints = refit_endpoints(pixels, best.tile)
    if endpoints == best.tile.endpoints { break }

    // Least squares can only gain in real numbers, but rounding its answer may lose more than that.
    next = pixels.choose_indices(endpoints)
    if next.error >= best.error { break }
    best = next
  }

  best.tile
}

// Finds the endpoints that best suit a tile's indices. With those fixed, the channels are separate
// problems.
pub simd fn refit_endpoints(pixels: Block, current: Tile) -> Endpoints {
  // Each pixel adds to one 16-bit field of a word, so a single pass totals all four indices.
  var count_fields: u64 = 0, red_fields: u64 = 0, green_fields: u64 = 0, blue_fields: u64 = 0
  for slot in 0..tile_pixels {
    shift = 16 * current.index(slot)
    colour = pixels.colour(slot)
    count_fields += u64(Int(pixels.is_inside[slot])) << shift
    red_fields += u64(colour.red) << shift
    green_fields += u64(colour.green) << shift
    blue_fields += u64(colour.blue) << shift
  }

  counts = split_fields(count_fields)
  red = refit_channel(counts, split_fields(red_fields), 5) else return current.endpoints
  green = refit_channel(counts, split_fields(green_fields), 6) else return current.endpoints
  blue = refit_channel(counts, split_fields(blue_fields), 5) else return current.endpoints
  Endpoints.of(red, green, blue)
}

inline fn split_fields(word: u64) -> Totals {
  [u16.wrap(word), u16.wrap(word >> 16), u16.wrap(word >> 32), u16(word >> 48)]
}

// Solves for the start s and end e that bring (p * s + q * e) / 3 nearest to each pixel's value x,
// where q is its index and p is 3 - q. Returns none if the pixels all have the same index, since
// there's then no single answer.
inline fn refit_channel(counts: Totals, sums: Totals, depth: Depth) -> Shades? {
  pp: Int = 9 * counts[0] + 4 * counts[1] + counts[2]
  pq: Int = 2 * counts[1] + 2 * counts[2]
  qq: Int = counts[1] + 4 * counts[2] + 9 * counts[3]
  px: Int = 3 * sums[0] + 2 * sums[1] + sums[2]
  qx: Int = sums[1] + 2 * sums[2] + 3 * sums[3]
  determinant = pp * qq - pq * pq
  if determinant <= 0 { return none }

  start = shade_below(3 * (qq * px - pq * qx), determinant, depth)
  end = shade_below(3 * (pp * qx - pq * px), determinant, depth)

  // The two roundings interact, so the nearest shade to each often isn't the best pair.
  var best = Int.max_value()
  for choice in 0..4 {
    cost =
      rounded_cost(counts, sums, expand(start + choice % 2, depth), expand(end + choice / 2, depth))
    best = min(best, cost * 4 + choice)
  }

  Shades { start: start + (best & 1), end: end + ((best >> 1) & 1) }
}

// The lower of the two shades that lie nearest to a fraction, which may be outside 0 to 255.
inline fn shade_below(numerator: Int, denominator: Int, depth: Depth) -> Shade {
  require denominator > 0

  top = (1 << depth) - 1
  (numerator * top / (denominator * 255)).clamp(0, top - 1)
}

// A channel's squared error, less the sum of its pixels' squares, which no endpoint changes.
inline fn rounded_cost(counts: Totals, sums: Totals, start: u8, end: u8) -> Int {
  var cost = 0
  for index in 0..4 {
    value = Int(blend(start, end, index))
    cost += value * (value * counts[index] - 2 * Int(sums[index]))
  }

  cost
}
