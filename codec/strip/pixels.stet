// A strip's pixels, and the best indices for them. This is ../block.stet in vectors.

part proofs/pixels

import cpu/simd512
import ../block { Block, nearest_error, squared_error }
import ../image { Colour }
import ../tile { Channel, Endpoints, Slot, Tile, tile_pixels, tile_side }
import ./colours { Axes, Colours, blend_of, blends_are_plain, inner_blends, outer_blends, unpacked }
import ./vectors { Lane, Plane, Row, lanes, plane_sum, strip_width }

pub type Total = i32 where 0 <= it <= 255 * tile_pixels

// The pixels are held twice: by channel for sums over a tile, and by slot for sums over a colour.
// That's 3 KB, so one Strip is loaded again and again.
pub type Strip {
  pub readonly planes: [Plane<u8>; 3] = [[[0; strip_width]; tile_side]; 3],
  pub readonly slots: [Colours; tile_pixels] = [Colours {}; tile_pixels],
  pub readonly totals: [Row<Total>; 3] = [[0; lanes]; 3],
}
  claim every channel in 0..3 { are_totals(@totals[channel], @planes[channel]) }
  claim are_slots(@slots, @planes)

// The two halves of each tile's word, and its cost. That's its error, less the sum of its pixels'
// squares, which no endpoint changes.
pub data Fits { endpoints: Row<u32>, indices: Row<u32>, costs: Row<i32> }

type Base = i32 where -(1 << 22) < it < 1 << 22
type Part = i32 where -(1 << 24) < it < 1 << 24

pub fn Strip.new() -> Strip { Strip {} }

// If `colour_at` is simple, such as a read from an image, it runs in vectors too.
pub simd fn Strip.load(edit self, colour_at: fn(Int, Int) -> Colour) {
  claim every down in 0..4 {
    every x in 0..64 { pixel_in(@planes, x, down) == colour_at(x, down) }
  }

  simd512.enable()
  fill_planes(edit @planes, colour_at)
  fill_slots(edit @slots, @planes)
  @totals = [tile_totals(@planes[0]), tile_totals(@planes[1]), tile_totals(@planes[2])]
}

inline fn fill_planes(edit planes: [Plane<u8>; 3], colour_at: fn(Int, Int) -> Colour) {
  claim every down in 0..4 {
    every x in 0..64 { pixel_in(planes, x, down) == colour_at(x, down) }
  }

  for down in 0..tile_side {
    invariant every done in 0..down {
      every x in 0..64 { pixel_in(planes, x, done) == colour_at(x, done) }
    }

    for across in 0..strip_width {
      invariant every done in 0..down {
        every x in 0..64 { pixel_in(planes, x, done) == colour_at(x, done) }
      }

      invariant every x in 0..across { pixel_in(planes, x, down) == colour_at(x, down) }

      colour = colour_at(across, down)
      planes[0][down][across] = colour.red
      planes[1][down][across] = colour.green
      planes[2][down][across] = colour.blue
    }
  }
}

inline fn fill_slots(edit slots: [Colours; tile_pixels], planes: [Plane<u8>; 3]) {
  claim are_slots(slots, planes)

  for slot in 0..tile_pixels {
    invariant every done in 0..slot { is_slot(slots[done], planes, done) }

    slots[slot] = slot_colours(planes, slot)
  }
}

inline fn slot_colours(planes: [Plane<u8>; 3], slot: Slot) -> Colours {
  claim is_slot(result, planes, slot)

  Colours.of((channel, lane) => i16(planes[channel][slot / 4][4 * lane + slot % 4]))
}

inline fn tile_totals(plane: Plane<u8>) -> Row<Total> {
  claim are_totals(result, plane)

  var totals: Row<Total> = [0; lanes]
  for lane in 0..lanes { totals[lane] = tile_total(plane, lane) }

  totals
}

pub inline fn tile_total(plane: Plane<u8>, lane: Lane) -> Total {
  plane_sum(lane, (down, x) => i32(plane[down][x]))
}

pub spec fn are_totals(totals: Row<Total>, plane: Plane<u8>) -> Bool {
  opaque

  every lane in 0..lanes { totals[lane] == tile_total(plane, lane) }
}

spec fn are_slots(slots: [Colours; tile_pixels], planes: [Plane<u8>; 3]) -> Bool {
  opaque

  every slot in 0..16 { is_slot(slots[slot], planes, slot) }
}

spec fn is_slot(colours: Colours, planes: [Plane<u8>; 3], slot: Slot) -> Bool {
  opaque

  every lane in 0..lanes {
    colours.holds(lane, pixel_in(planes, 4 * lane + slot % 4, slot / 4))
  }
}

pub spec fn pixel_in(planes: [Plane<u8>; 3], x: Int, down: Int) -> Colour {
  require 0 <= x < 64, 0 <= down < 4

  Colour(planes[0][down][x], planes[1][down][x], planes[2][down][x])
}

pub spec fn Strip.colour(self, lane: Lane, slot: Slot) -> Colour {
  pixel_in(@planes, 4 * lane + slot % 4, slot / 4)
}

// A lane's tile, as the plain code would hold it.
pub spec fn Strip.block(self, lane: Lane) -> Block {
  opaque

  claim every slot in 0..16 {
    result.is_inside[slot] and result.colour(slot) == @colour(lane, slot)
  }

  Block(4, 4, (across, down) => @colour(lane, 4 * down + across))
}

pub spec fn Fits.tile(self, lane: Lane) -> Tile {
  Tile { endpoints: unpacked(@endpoints[lane]), indices: @indices[lane] }
}

// Whether a lane's cost stands for the error of the colours that a reader would get.
pub spec fn Strip.is_costed(self, fits: Fits, lane: Lane) -> Bool {
  fits.costs[lane] + @squares(lane) == @block(lane).error(fits.tile(lane))
}

pub spec fn Strip.squares(self, lane: Lane) -> Int {
  opaque

  range_list(0, 16).sum(slot => @square(lane, slot))
}

// As in the plain code, a score is four times a distance, plus its index. But a pixel's four scores
// are all moved by the same amount, which leaves a constant for index 0, and one dot product each
// for 1 and 2. Those two add up to the score for 3, since the inner blends always add up to the
// same as the endpoints.
pub simd fn Strip.choose_indices(self, endpoints: Row<u32>) -> Fits {
  claim result.endpoints == endpoints
  claim every lane in 0..lanes {
    @is_costed(result, lane)
      and result.costs[lane] + @squares(lane) == @block(lane).least_error(unpacked(endpoints[lane]))
  }

  blends = palettes(endpoints)
  [start, first, second, _] = blends
  (to_first, to_second) = (score_axes(start, first), score_axes(start, second))
  totals = Axes.of((channel, lane) => i16(@totals[channel][lane]))
  bases = score_bases(blends)

  (indices, parts) = least_scores(@slots, to_first, to_second, bases)
  costs = total_costs(start, totals, bases[0], parts)
  prove every lane in 0..lanes {
    every slot in 0..16 {
      is_best_index(
        @colour(lane, slot),
        unpacked(endpoints[lane]).palette(),
        (indices[lane] >> (2 * slot)) & 3,
        4 * parts[slot][lane] - bases[0][lane],
      )
    }
  } by {
    score_is_nearest(
      @slots[slot],
      blends,
      to_first,
      to_second,
      bases,
      lane,
      @colour(lane, slot),
      unpacked(endpoints[lane]).palette(),
    )
  }

  made = Fits { endpoints, indices, costs }
  prove every lane in 0..lanes {
    @is_costed(made, lane)
      and made.costs[lane] + @squares(lane) == @block(lane).least_error(unpacked(endpoints[lane]))
  } by {
    cost_is_error(self, made, lane, start, totals, bases[0], parts)
  }

  made
}

inline fn score_bases(blends: [Colours; 4]) -> [Row<Base>; 3] {
  claim every lane in 0..lanes { are_bases(result, blends, lane) }

  [start, first, second, end] = blends
  var bases: [Row<Base>; 3] = [[0; lanes]; 3]
  for lane in 0..lanes {
    bases[0][lane] =
      4 * (start.square(lane) + end.square(lane) - first.square(lane) - second.square(lane))
    bases[1][lane] = 4 * (end.square(lane) - second.square(lane)) + 1
    bases[2][lane] = 4 * (end.square(lane) - first.square(lane)) + 2
  }

  bases
}

// Returns each tile's indices, and the rest of each pixel's least score.
inline fn least_scores(
  slots: [Colours; tile_pixels],
  to_first: Axes,
  to_second: Axes,
  bases: [Row<Base>; 3],
) -> (Row<u32>, [Row<Part>; tile_pixels]) {
  claim every lane in 0..lanes {
    every slot in 0..16 {
      score = least_score(slots[slot], to_first, to_second, bases, lane)
      (result.0[lane] >> (2 * slot)) & 3 == score & 3 and result.1[slot][lane] == score >> 2
    }
  }

  var indices = [u32(0); lanes], parts: [Row<Part>; tile_pixels] = [[0; lanes]; tile_pixels]
  for slot in 0..tile_pixels {
    invariant every lane in 0..lanes {
      every done in 0..slot {
        score = least_score(slots[done], to_first, to_second, bases, lane)
        index_behind(indices[lane], slot - done) == score & 3 and parts[done][lane] == score >> 2
      }
    }

    spec earlier = indices
    spec earlier_parts = parts
    for lane in 0..lanes {
      invariant every done in 0..slot { parts[done] == earlier_parts[done] }
      invariant every done in 0..lane {
        score = least_score(slots[slot], to_first, to_second, bases, done)
        indices[done] == with_index(earlier[done], score) and parts[slot][done] == score >> 2
      }

      score = least_score(slots[slot], to_first, to_second, bases, lane)
      parts[slot][lane] = score >> 2
      indices[lane] = with_index(indices[lane], score)
    }
  }

  (indices, parts)
}

inline fn least_score(
  colours: Colours,
  to_first: Axes,
  to_second: Axes,
  bases: [Row<Base>; 3],
  lane: Lane,
) -> i32 {
  one = colours.along(lane, to_first, bases[1][lane])
  two = colours.along(lane, to_second, bases[2][lane])
  min(min(bases[0][lane], one), min(two, one + two))
}

// Shifts a score's index in from the top.
inline fn with_index(indices: u32, score: i32) -> u32 {
  claim index_behind(result, 1) == score & 3 by bits
  claim every count in 2..17 {
    index_behind(result, count) == index_behind(indices, count - 1)
  } by bits

  (indices >> 2) | (u32.wrap(score) <<% 30)
}

inline fn total_costs(
  start: Colours,
  totals: Axes,
  bases: Row<Base>,
  parts: [Row<Part>; tile_pixels],
) -> Row<i32> {
  claim every lane in 0..lanes {
    result[lane] == total_cost(start, totals, bases, parts, lane)
  }

  var costs = [i32(0); lanes]
  for lane in 0..lanes {
    // This takes back what the scores were moved by.
    var cost = tile_pixels * start.square(lane) - 2 * start.along(lane, totals, 0) - 4 * bases[lane]
    spec moved = cost
    for slot in 0..tile_pixels {
      invariant cost == moved + range_list(0, slot).sum(done => part_at(parts, done, lane))

      cost += parts[slot][lane]
    }

    costs[lane] = cost
  }

  costs
}

inline fn palettes(endpoints: Row<u32>) -> [Colours; 4] {
  claim every lane in 0..lanes {
    is_palette(result, lane, unpacked(endpoints[lane]).palette())
  }

  outer = [outer_blends(endpoints, 0), outer_blends(endpoints, 1), outer_blends(endpoints, 2)]
  inner = [inner_blends(outer[0]), inner_blends(outer[1]), inner_blends(outer[2])]
  [
    Colours.of((channel, lane) => outer[channel][2 * lane]),
    Colours.of((channel, lane) => inner[channel][2 * lane]),
    Colours.of((channel, lane) => inner[channel][2 * lane + 1]),
    Colours.of((channel, lane) => outer[channel][2 * lane + 1]),
  ]
}

// How a blend's score changes with a pixel's colour, compared with the start's score.
inline fn score_axes(start: Colours, blend: Colours) -> Axes {
  claim every lane in 0..lanes { are_score_axes(result, start, blend, lane) }

  var axes = Axes {}
  for k in 0..2 * lanes {
    axes.red_green[k] = 8 * (start.red_green[k] - blend.red_green[k])
    axes.blue[k] = 8 * (start.blue[k] - blend.blue[k])
  }

  axes
}
