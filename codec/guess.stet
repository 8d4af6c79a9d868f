// A tile's first guess at its endpoints, which refitting starts from.

import ./block { Block }
import ./image { Colour }
import ./tile {
  Channel, Depth, Endpoints, PixelCount, Shade, Slot, endpoint_colour, pack_endpoint, tile_pixels,
}

type Covariance = Int where -(1 << 24) < it < 1 << 24
type AxisPart = Int where -(1 << 50) < it < 1 << 50

// Takes the two pixels that lie furthest apart along an estimate of the colours' main axis.
pub simd fn first_guess(pixels: Block) -> Endpoints {
  claim every lowest in 0..16 {
    every highest in 0..16 {
      if is_furthest(pixels, lowest, -1) and is_furthest(pixels, highest, 1) {
        result.start == to_endpoint(pixels.colour(lowest))
          and result.end == to_endpoint(pixels.colour(highest))
      }
    }
  }

  (lowest, highest) = furthest_slots(pixels)
  Endpoints { start: to_endpoint(pixels.colour(lowest)), end: to_endpoint(pixels.colour(highest)) }
}

// Whether a pixel is the furthest along the axis in one direction. A tie goes to the first.
pub spec fn is_furthest(pixels: Block, slot: Slot, direction: Int) -> Bool {
  pixels.is_inside[slot] and every other in 0..16 {
    lead = direction * (position(pixels, slot) - position(pixels, other))
    not pixels.is_inside[other] or lead > 0 or (lead == 0 and slot <= other)
  }
}

pub spec fn position(pixels: Block, slot: Slot) -> Int {
  opaque

  colour = pixels.colour(slot)
  axis_part(pixels, 0) * colour.red
    + axis_part(pixels, 1) * colour.green
    + axis_part(pixels, 2) * colour.blue
}

// The axis is the covariance matrix, applied twice to the first of the channels that vary most.
pub spec fn axis_part(pixels: Block, channel: Channel) -> Int {
  opaque

  (red, green, blue) =
    (covariance_of(pixels, 0, 0), covariance_of(pixels, 1, 1), covariance_of(pixels, 2, 2))
  widest = if red >= max(green, blue) { 0 } else if green >= blue { 1 } else { 2 }
  covariance_of(pixels, channel, 0) * covariance_of(pixels, widest, 0)
    + covariance_of(pixels, channel, 1) * covariance_of(pixels, widest, 1)
    + covariance_of(pixels, channel, 2) * covariance_of(pixels, widest, 2)
}

pub spec fn covariance_of(pixels: Block, a: Channel, b: Channel) -> Int {
  opaque

  scaled_covariance(
    pixels.channels[a],
    pixels.channels[b],
    pixels.is_inside.count(is_inside => is_inside),
  )
}

pub spec fn scaled_covariance(a: [u8; 16], b: [u8; 16], count: Int) -> Int {
  count * products_of(a, b, 16) - a.sum() * b.sum()
}

pub spec fn products_of(a: [u8; 16], b: [u8; 16], count: Int) -> Int {
  range_list(0, count).sum(slot => if 0 <= slot < 16 { a[slot] * b[slot] } else { 0 })
}

inline fn furthest_slots(pixels: Block) -> (Slot, Slot) {
  claim is_furthest(pixels, result.0, -1) and is_furthest(pixels, result.1, 1)

  axis = main_axis(pixels)
  var lowest: Slot = 0, highest: Slot = 0, low = Int.max_value(), high = Int.min_value()
  for slot in 0..tile_pixels {
    invariant if slot == 0 {
      low == Int.max_value() and high == Int.min_value()
    } else {
      lowest < slot
        and highest < slot
        and pixels.is_inside[lowest]
        and pixels.is_inside[highest]
        and low == position(pixels, lowest)
        and high == position(pixels, highest)
    }

    invariant every done in 0..slot {
      if pixels.is_inside[done] {
        low + Int(done < lowest) <= position(pixels, done) <= high - Int(done < highest)
      }
    }

    if not pixels.is_inside[slot] { continue }
    colour = pixels.colour(slot)
    along = axis[0] * colour.red + axis[1] * colour.green + axis[2] * colour.blue
    lowest = if along < low { slot } else { lowest }
    highest = if along > high { slot } else { highest }
    (low, high) = (min(low, along), max(high, along))
  }

  (lowest, highest)
}

// Estimates the principal axis by power iteration on the channels' covariance. It starts from the
// channel that varies most, since a fixed start such as grey is blind to red against green.
inline fn main_axis(pixels: Block) -> [AxisPart; 3] {
  claim result[0] == axis_part(pixels, 0)
    and result[1] == axis_part(pixels, 1)
    and result[2] == axis_part(pixels, 2)

  count = pixels.is_inside.count(is_inside => is_inside)
  [red, green, blue] = pixels.channels
  red_green = covariance(red, green, count)
  red_blue = covariance(red, blue, count)
  green_blue = covariance(green, blue, count)
  matrix: [[Covariance; 3]; 3] = [
    [covariance(red, red, count), red_green, red_blue],
    [red_green, covariance(green, green, count), green_blue],
    [red_blue, green_blue, covariance(blue, blue, count)],
  ]

  proof covariance_commutes(red, green, count)
  proof covariance_commutes(red, blue, count)
  proof covariance_commutes(green, blue, count)
  prove every a in 0..3 {
    every b in 0..3 { matrix[a][b] == covariance_of(pixels, a, b) }
  }

  var widest = if matrix[1][1] > matrix[0][0] { 1 } else { 0 }
  if matrix[2][2] > matrix[widest][widest] { widest = 2 }
  start = matrix[widest]
  [dot(matrix[0], start), dot(matrix[1], start), dot(matrix[2], start)]
}

// This is scaled by the square of the count, which keeps it whole.
inline fn covariance(a: [u8; tile_pixels], b: [u8; tile_pixels], count: PixelCount) -> Covariance {
  claim result == scaled_covariance(a, b, count)

  var sum_a: u32 = 0, sum_b: u32 = 0, products: u32 = 0
  for slot in 0..tile_pixels {
    sum_a += a[slot]
    sum_b += b[slot]
    products += u32(a[slot]) * u32(b[slot])
  }

  count * products - Int(sum_a) * sum_b
}

inline fn dot(a: [Covariance; 3], b: [Covariance; 3]) -> AxisPart {
  a[0] * b[0] + a[1] * b[1] + a[2] * b[2]
}

pub fn to_endpoint(colour: Colour) -> u16 {
  pack_endpoint(to_shade(colour.red, 5), to_shade(colour.green, 6), to_shade(colour.blue, 5))
}

// The first guess is the limit on a tile's error, so bad rounding here would loosen that limit.
pub proof fn endpoint_stays_near(colour: Colour) {
  spec back = endpoint_colour(to_endpoint(colour))
  claim -4 <= back.red - colour.red <= 4
  claim -2 <= back.green - colour.green <= 2
  claim -4 <= back.blue - colour.blue <= 4
}

inline fn to_shade(value: u8, depth: Depth) -> Shade {
  // It's the nearest shade, on a scale whose top shade is 255.
  claim (255 * result - value * ((1 << depth) - 1)).abs() <= 127

  (Int(value) * ((1 << depth) - 1) + 127) / 255
}

pub proof fn covariance_commutes(a: [u8; 16], b: [u8; 16], count: Int) {
  claim scaled_covariance(a, b, count) == scaled_covariance(b, a, count)
}
