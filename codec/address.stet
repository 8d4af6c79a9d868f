// Finds the pixels at a point of a globe's map.
//
// u goes from 0 at the left edge to 1 at the right, and wraps, since those edges are the same
// meridian. v goes from 0 at the top edge to 1 at the bottom, and is clamped, since those are
// different poles. A pixel's centre is half a pixel in from its edges.

part proofs/address

import ./image { Side }

// Filtering places a point to the nearest 256th of a pixel.
pub const weight_bits = 8
pub const full_weight = 1 << weight_bits
const half_pixel = full_weight / 2

pub type Weight = Int where 0 <= it < full_weight

// The two columns or rows whose centres lie on either side of a point, and the second one's share.
pub data Neighbours { first: Int, second: Int, weight: Weight }

// The prover only follows `floor` this far. Out there, floats are an eighth of a turn apart.
pub const most_turns = 1e15

// The claims measure in pixels from the left or the top edge, or in 256ths of one. They allow a
// hundredth of that unit for the floats' rounding.
spec fn is_nearest(exact: F64, chosen: F64) -> Bool { (exact - chosen).abs() <= 0.51 }

pub inline fn column_at(u: F64, width: Side) -> Int {
  claim 0 <= result < width
  claim if u.abs() <= most_turns { is_nearest((u - u.floor()) * F64(width), F64(result) + 0.5) }

  // Just left of the seam, the fraction can round up to 1, which is still the last column.
  (fraction(u) * F64(width)).to_int_clamped(0, width - 1)
}

pub inline fn row_at(v: F64, height: Side) -> Int {
  claim 0 <= result < height
  claim if 0.0 <= v <= 1.0 { is_nearest(v * F64(height), F64(result) + 0.5) }
  claim if v <= 0.0 { result == 0 }
  claim if v >= 1.0 { result == height - 1 }

  (v * F64(height)).to_int_clamped(0, height - 1)
}

// Clamping to a constant this small takes three instructions, and to a variable about ten.
const quick_limit = (1 << 30) - 1

// The pixel that a point lies in, along one side. It's none if the point is past the far edge, or
// too far along for the quick conversion.
pub inline fn quick_pixel(position: F64, side: Side) -> Int? {
  claim if result is some(pixel) { pixel == (position * F64(side)).to_int_clamped(0, side - 1) }

  pixel = (position * F64(side)).to_int_clamped(0, quick_limit)
  if pixel < min(side, quick_limit) { pixel } else { none }
}

pub inline fn columns_around(u: F64, width: Side) -> Neighbours {
  // The first column follows the last, just as any other follows the one before it.
  claim 0 <= result.first < width and result.second == (result.first + 1) % width

  // The mix is centred on the point, which at the seam may be a whole turn further on.
  claim if u.abs() <= most_turns {
    exact = (u - u.floor()) * F64(256 * width)
    centre = 256 * result.first + 128 + result.weight
    is_nearest(exact, F64(centre)) or is_nearest(exact, F64(centre - 256 * width))
  }

  Neighbours { first, second, weight } = centres_around(fraction(u), width)

  Neighbours {
    first: if first < 0 { width - 1 } else { first },
    second: if second == width { 0 } else { second },
    weight,
  }
}

pub inline fn rows_around(v: F64, height: Side) -> Neighbours {
  // Only rows that touch are mixed, so the map doesn't wrap from one pole to the other.
  claim 0 <= result.first <= result.second < height and result.second - result.first <= 1

  // The mix is centred on the point, unless that's nearer to a pole than any row's centre is.
  claim if 0.0 <= v <= 1.0 {
    exact = (v * F64(256 * height)).clamp(128.0, F64(256 * height - 128))
    share = if result.first == result.second { 0 } else { result.weight }
    is_nearest(exact, F64(256 * result.first + 128 + share))
  }

  claim if v <= 0.0 { result.second == 0 }
  claim if v >= 1.0 { result.first == height - 1 }

  Neighbours { first, second, weight } = centres_around(v, height)
  Neighbours { first: max(first, 0), second: min(second, height - 1), weight }
}

// What filtering needs to know about a side, worked out once. Both are in 256ths of a pixel: the
// side's length, and how far past the first centre `offset` can be trusted.
pub type Ruler { length: F64, pub readonly inner: Int }

pub fn Ruler.new(side: Side) -> Ruler {
  // This is here so that an importer that must not panic can be released. Without it, Texture's
  // `where` keeps a guard, which the importer could only rule out by seeing past these floats.
  claim result.inner <= (side - 1) * full_weight

  Ruler {
    length: F64(side * full_weight),
    inner: min((side - 1) * full_weight, quick_limit - half_pixel),
  }
}

// How far a point is past the first pixel's centre. It's none if the point doesn't lie between two
// centres, or is too far along for the quick conversion, which is over four million pixels.
pub inline fn Ruler.offset(self, position: F64) -> Int? {
  offset = (position * @length + 0.5).to_int_clamped(0, quick_limit) - half_pixel
  if 0 <= offset < @inner { offset } else { none }
}

// Where a ruler answers, it agrees with the plain code, and no seam or pole is near.
pub proof fn ruler_agrees(side: Side, position: F64) {
  claim if Ruler(side).offset(position) is some(offset) {
    first = offset >> weight_bits
    0 <= first < side - 1
      and centres_around(position, side)
        == Neighbours { first, second: first + 1, weight: offset & 255 }
  }
}

// Within half a pixel of an edge, one of the two lies outside the map.
inline fn centres_around(position: F64, side: Side) -> Neighbours {
  claim if -1e-15 <= position <= 1.0 + 1e-15 {
    is_nearest(position * F64(256 * side), F64(256 * result.first + 128 + result.weight))
  }

  length = side * full_weight
  from_first_centre = (position * F64(length) + 0.5).to_int_clamped(0, length) - half_pixel
  first = from_first_centre >> weight_bits
  Neighbours { first, second: first + 1, weight: from_first_centre & (full_weight - 1) }
}

pub inline fn fraction(u: F64) -> F64 {
  claim if u.abs() <= most_turns { -1e-15 <= result <= 1.0 + 1e-15 }

  u - u.floor()
}

// No point reads further than one row past the equator. That's only about which rows are read. In a
// level at most 4 high, the poles' rows share tiles, so one can still tint the other (rule 6 in
// NOTES.md).
pub proof fn poles_stay_apart(v: F64, height: Side) {
  claim if v <= 0.5 {
    max(row_at(v, height), rows_around(v, height).second) <= (height + 1) / 2
  }

  claim if v >= 0.5 {
    min(row_at(v, height), rows_around(v, height).first) >= height / 2 - 1
  }
}
