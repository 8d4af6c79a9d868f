// A strip's pixels, and the best indices for them. This is ../block.stet in vectors.

import cpu/simd512
import ../image { Colour }
import ../tile { tile_pixels, tile_side }
import ./colours { Axes, Colours, inner_blends, outer_blends }
import ./vectors { Lane, Plane, Row, lanes, plane_sum, strip_width }

pub type Total = i32 where 0 <= it <= 255 * tile_pixels

// The pixels are held twice: by channel for sums over a tile, and by slot for sums over a colour.
// That's 3 KB, so one Strip is loaded again and again.
pub type Strip {
  pub readonly planes: [Plane<u8>; 3] = [[[0; strip_width]; tile_side]; 3],
  pub readonly slots: [Colours; tile_pixels] = [Colours {}; tile_pixels],
  pub readonly totals: [Row<Total>; 3] = [[0; lanes]; 3],
}
  claim every channel in 0..3 { are_totals(@totals[channel], @planes[channel]) }

// The two halves of each tile's word, and its cost. That's its error, less the sum of its pixels'
// squares, which no endpoint changes.
pub data Fits { endpoints: Row<u32>, indices: Row<u32>, costs: Row<i32> }

type Base = i32 where -(1 << 22) < it < 1 << 22
type Part = i32 where -(1 << 24) < it < 1 << 24

pub fn Strip.new() -> Strip { Strip {} }

// If `colour_at` is simple, such as a read from an image, it runs in vectors too.
pub simd fn Strip.load(edit self, colour_at: fn(Int, Int) -> Colour) {
  simd512.enable()
  for down in 0..tile_side {
    for across in 0..strip_width {
      colour = colour_at(across, down)
      @planes[0][down][across] = colour.red
      @planes[1][down][across] = colour.green
      @planes[2][down][across] = colour.blue
    }
  }

  for slot in 0..tile_pixels {
    @slots[slot] =
      Colours.of((channel, lane) => i16(@planes[channel][slot / 4][4 * lane + slot % 4]))
  }

  @totals = [tile_totals(@planes[0]), tile_totals(@planes[1]), tile_totals(@planes[2])]
}

inline fn tile_totals(plane: Plane<u8>) -> Row<Total> {
  claim are_totals(result, plane)

  var totals: Row<Total> = [0; lanes]
  for lane in 0..lanes { totals[lane] = tile_total(plane, lane) }

  totals
}

pub inline fn tile_total(plane: Plane<u8>, lane: Lane) -> Total {
  plane_sum(lane, (down, x) => i32(plane[down][x]))
}

pub spec fn are_totals(totals: Row<Total>, plane: Plane<u8>) -> Bool {
  opaque

  every lane in 0..lanes { totals[lane] == tile_total(plane, lane) }
}

// As in the plain code, a score is four times a distance, plus its index. But a pixel's four scores
// are all moved by the same amount, which leaves a constant for index 0, and one dot product each
// for 1 and 2. Those two add up to the score for 3, since the inner blends always add up to the
// same as the endpoints.
pub simd fn Strip.choose_indices(self, endpoints: Row<u32>) -> Fits {
  [start, first, second, end] = palettes(endpoints)
  (to_first, to_second) = (score_axes(start, first), score_axes(start, second))
  totals = Axes.of((channel, lane) => i16(@totals[channel][lane]))

  var bases: [Row<Base>; 3] = [[0; lanes]; 3], costs = [i32(0); lanes]
  for lane in 0..lanes {
    bases[0][lane] =
      4 * (start.square(lane) + end.square(lane) - first.square(lane) - second.square(lane))
    bases[1][lane] = 4 * (end.square(lane) - second.square(lane)) + 1
    bases[2][lane] = 4 * (end.square(lane) - first.square(lane)) + 2
  }

  var indices = [u32(0); lanes], parts: [Row<Part>; tile_pixels] = [[0; lanes]; tile_pixels]
  for slot in 0..tile_pixels {
    for lane in 0..lanes {
      one = @slots[slot].along(lane, to_first, bases[1][lane])
      two = @slots[slot].along(lane, to_second, bases[2][lane])
      score = min(min(bases[0][lane], one), min(two, one + two))
      parts[slot][lane] = score >> 2
      indices[lane] = (indices[lane] >> 2) | (u32.wrap(score) <<% 30)
    }
  }

  for lane in 0..lanes {
    // This takes back what the scores were moved by.
    var cost =
      tile_pixels * start.square(lane) - 2 * start.along(lane, totals, 0) - 4 * bases[0][lane]
    for slot in 0..tile_pixels { cost += parts[slot][lane] }
    costs[lane] = cost
  }

  Fits { endpoints, indices, costs }
}

inline fn palettes(endpoints: Row<u32>) -> [Colours; 4] {
  outer = [outer_blends(endpoints, 0), outer_blends(endpoints, 1), outer_blends(endpoints, 2)]
  inner = [inner_blends(outer[0]), inner_blends(outer[1]), inner_blends(outer[2])]
  [
    Colours.of((channel, lane) => outer[channel][2 * lane]),
    Colours.of((channel, lane) => inner[channel][2 * lane]),
    Colours.of((channel, lane) => inner[channel][2 * lane + 1]),
    Colours.of((channel, lane) => outer[channel][2 * lane + 1]),
  ]
}

// How a blend's score changes with a pixel's colour, compared with the start's score.
inline fn score_axes(start: Colours, blend: Colours) -> Axes {
  var axes = Axes {}
  for k in 0..2 * lanes {
    axes.red_green[k] = 8 * (start.red_green[k] - blend.red_green[k])
    axes.blue[k] = 8 * (start.blue[k] - blend.blue[k])
  }

  axes
}
