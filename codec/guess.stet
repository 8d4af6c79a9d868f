// A tile's first guess at its endpoints, which refitting starts from.

import ./block { Block }
import ./image { Colour }
import ./tile { Depth, Endpoints, Level, PixelCount, Slot, pack_endpoint, tile_pixels }

type Covariance = Int where -(1 << 24) < it < 1 << 24
type AxisPart = Int where -(1 << 50) < it < 1 << 50

// Takes the two pixels that lie furthest apart along the direction in which the colours vary most.
pub simd fn first_guess(pixels: Block) -> Endpoints {
  axis = main_axis(pixels)
  var lowest: Slot = 0, highest: Slot = 0, low = Int.max_value(), high = Int.min_value()
  for slot in 0..tile_pixels {
    if not pixels.is_inside[slot] { continue }
    colour = pixels.colour(slot)
    along = axis[0] * colour.red + axis[1] * colour.green + axis[2] * colour.blue
    lowest = if along < low { slot } else { lowest }
    highest = if along > high { slot } else { highest }
    (low, high) = (min(low, along), max(high, along))
  }

  Endpoints { start: to_endpoint(pixels.colour(lowest)), end: to_endpoint(pixels.colour(highest)) }
}

// Estimates the principal axis by power iteration on the channels' covariance. It starts from the
// channel that varies most, since a fixed start such as grey is blind to red against green.
inline fn main_axis(pixels: Block) -> [AxisPart; 3] {
  count = pixels.is_inside.count(is_inside => is_inside)
  [red, green, blue] = pixels.channels
  red_green = covariance(red, green, count)
  red_blue = covariance(red, blue, count)
  green_blue = covariance(green, blue, count)
  matrix: [[Covariance; 3]; 3] = [
    [covariance(red, red, count), red_green, red_blue],
    [red_green, covariance(green, green, count), green_blue],
    [red_blue, green_blue, covariance(blue, blue, count)],
  ]

  var widest = if matrix[1][1] > matrix[0][0] { 1 } else { 0 }
  if matrix[2][2] > matrix[widest][widest] { widest = 2 }
  start = matrix[widest]
  [dot(matrix[0], start), dot(matrix[1], start), dot(matrix[2], start)]
}

// This is scaled by the square of the count, which keeps it whole.
inline fn covariance(a: [u8; tile_pixels], b: [u8; tile_pixels], count: PixelCount) -> Covariance {
  var sum_a: u32 = 0, sum_b: u32 = 0, products: u32 = 0
  for slot in 0..tile_pixels {
    sum_a += a[slot]
    sum_b += b[slot]
    products += u32(a[slot]) * u32(b[slot])
  }

  count * products - Int(sum_a) * sum_b
}

inline fn dot(a: [Covariance; 3], b: [Covariance; 3]) -> AxisPart {
  a[0] * b[0] + a[1] * b[1] + a[2] * b[2]
}

fn to_endpoint(colour: Colour) -> u16 {
  pack_endpoint(to_level(colour.red, 5), to_level(colour.green, 6), to_level(colour.blue, 5))
}

inline fn to_level(value: u8, depth: Depth) -> Level {
  (Int(value) * ((1 << depth) - 1) + 127) / 255
}
