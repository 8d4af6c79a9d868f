// Why a strip's first guesses are the plain code's.

part of guesses

// The bounds on a sum of products a * (b - 128), given the sums of a and b over so many pixels.
spec fn is_between(a: Int, b: Int, products: Int, count: Int) -> Bool {
  plain = products + 128 * a
  0 <= plain <= 255 * a and 255 * (a + b - 255 * count) <= plain <= 255 * b
}

proof fn covariance_is_small(a: Total, b: Total, products: Int) {
  require is_between(a, b, products, 16)
  claim -(1 << 22) < 16 * products - a * (b - 2048) < 1 << 22
}

spec fn lane_products(a: Plane<u8>, b: Plane<u8>, lane: Lane) -> Int {
  plane_sum(lane, (down, x) => i32(a[down][x]) * i32(b[down][x]))
}

spec fn lane_covariance(a: Plane<u8>, b: Plane<u8>, lane: Lane) -> Int {
  16 * lane_products(a, b, lane) - tile_total(a, lane) * tile_total(b, lane)
}

spec fn are_covariances(row: Row<Covariance>, a: Plane<u8>, b: Plane<u8>) -> Bool {
  opaque

  every lane in 0..lanes { row[lane] == lane_covariance(a, b, lane) }
}

spec fn is_lane_of(values: [u8; 16], plane: Plane<u8>, lane: Lane) -> Bool {
  every slot in 0..16 { values[slot] == plane[slot / 4][4 * lane + slot % 4] }
}

proof fn total_is_plain(values: [u8; 16], plane: Plane<u8>, lane: Lane) {
  require is_lane_of(values, plane, lane)
  claim values.sum() == tile_total(plane, lane)
}

proof fn products_are_plain(xs: [u8; 16], ys: [u8; 16], a: Plane<u8>, b: Plane<u8>, lane: Lane) {
  require is_lane_of(xs, a, lane), is_lane_of(ys, b, lane)
  claim products_of(xs, ys, 16) == lane_products(a, b, lane)
}

proof fn covariance_is_plain(strip: Strip, lane: Lane, a: Channel, b: Channel) {
  claim lane_covariance(strip.planes[a], strip.planes[b], lane)
    == covariance_of(strip.block(lane), a, b)

  block = strip.block(lane)

  prove block.is_inside.count(is_inside => is_inside) == 16
  total_is_plain(block.channels[a], strip.planes[a], lane)
  total_is_plain(block.channels[b], strip.planes[b], lane)
  products_are_plain(block.channels[a], block.channels[b], strip.planes[a], strip.planes[b], lane)
}

spec fn widest(matrices: Matrices, lane: Lane) -> Channel {
  (red, green, blue) = (matrices[0][0][lane], matrices[1][1][lane], matrices[2][2][lane])
  if red >= max(green, blue) { 0 } else if green >= blue { 1 } else { 2 }
}

spec fn row_times(row: [Row<Covariance>; 3], start: [Row<Covariance>; 3], lane: Lane) -> Int {
  row[0][lane] * start[0][lane] + row[1][lane] * start[1][lane] + row[2][lane] * start[2][lane]
}

spec fn lane_axis(matrices: Matrices, lane: Lane, channel: Channel) -> Int {
  row_times(matrices[channel], matrices[widest(matrices, lane)], lane)
}

spec fn is_split(number: Int, low: u32, high: i32) -> Bool {
  number == i16.wrap(low) + (1 << 16) * i16.wrap(low >> 16) + (1 << 32) * high
}

spec fn weight(axes: Axes, lane: Lane, channel: Channel) -> Int {
  if channel == 2 { axes.blue[2 * lane] } else { axes.red_green[2 * lane + channel] }
}

spec fn joined_limbs(limbs: [Axes; 3], lane: Lane, channel: Channel) -> Int {
  weight(limbs[0], lane, channel)
    + (1 << 16) * weight(limbs[1], lane, channel)
    + (1 << 32) * weight(limbs[2], lane, channel)
}

spec fn limb_sum(colours: Colours, limbs: [Axes; 3], lane: Lane) -> Int {
  opaque

  colours.along(lane, limbs[0], 0)
    + (1 << 16) * colours.along(lane, limbs[1], 0)
    + (1 << 32) * colours.along(lane, limbs[2], 0)
}

spec fn position_in(strip: Strip, limbs: [Axes; 3], lane: Lane, slot: Slot) -> Int {
  limb_sum(strip.slots[slot], limbs, lane)
}

proof fn limbs_multiply(colours: Colours, limbs: [Axes; 3], lane: Lane, colour: Colour) {
  require colours.holds(lane, colour)
  claim limb_sum(colours, limbs, lane)
    == joined_limbs(limbs, lane, 0) * colour.red
      + joined_limbs(limbs, lane, 1) * colour.green
      + joined_limbs(limbs, lane, 2) * colour.blue
}

proof fn positions_are_plain(strip: Strip, matrices: Matrices, limbs: [Axes; 3], lane: Lane) {
  require every a in 0..3 {
    every b in 0..3 {
      are_covariances(matrices[a][b], strip.planes[a], strip.planes[b])
    }
  }

  require every channel in 0..3 {
    joined_limbs(limbs, lane, channel) == lane_axis(matrices, lane, channel)
  }

  claim every slot in 0..16 {
    position_in(strip, limbs, lane, slot) == position(strip.block(lane), slot)
  } by {
    slot_holds_colour(strip, lane, slot)
    limbs_multiply(strip.slots[slot], limbs, lane, strip.colour(lane, slot))
  }

  prove every a in 0..3 {
    every b in 0..3 {
      matrices[a][b][lane] == covariance_of(strip.block(lane), a, b)
    }
  } by {
    covariance_is_plain(strip, lane, a, b)
  }

  prove every channel in 0..3 {
    lane_axis(matrices, lane, channel) == axis_part(strip.block(lane), channel)
  }
}

// Sixteen times a pixel's position.
spec fn Positions.key(self, lane: Lane, slot: Slot) -> Int {
  (1 << 32) * @highs[slot][lane] + @lows[slot][lane]
}

// Whether `least` and `most` are right for the first few slots.
spec fn Positions.has_extremes(self, lane: Lane, count: PixelCount) -> Bool {
  if count == 0 {
    return @least[lane] == i32.max_value() and @most[lane] == i32.min_value()
  }

  (every slot in 0..count { @least[lane] <= @highs[slot][lane] <= @most[lane] })
    and (any slot in 0..count { @highs[slot][lane] == @least[lane] })
    and (any slot in 0..count { @highs[slot][lane] == @most[lane] })
}

// What `furthest_slots` has found among the first few slots.
spec fn Positions.least_key(self, lane: Lane, count: PixelCount) -> u32 {
  if count == 0 { return u32.max_value() }
  (slot, earlier) = (count - 1, @least_key(lane, count - 1))
  if @highs[slot][lane] == @least[lane] {
    min(earlier, @lows[slot][lane] | u32(slot))
  } else {
    earlier
  }
}

spec fn Positions.most_key(self, lane: Lane, count: PixelCount) -> u32 {
  if count == 0 { return 0 }
  (slot, earlier) = (count - 1, @most_key(lane, count - 1))
  if @highs[slot][lane] == @most[lane] {
    max(earlier, @lows[slot][lane] | u32(15 - slot))
  } else {
    earlier
  }
}

proof fn slot_fits_below(low: u32, slot: Slot) {
  require low % 16 == 0
  claim low | u32(slot) == low + slot by bits
}

proof fn keys_are_extremes(found: Positions, lane: Lane, count: PixelCount) {
  require every slot in 0..16 { found.lows[slot][lane] % 16 == 0 }

  spec least = found.least_key(lane, count)
  spec most = found.most_key(lane, count)
  claim every slot in 0..count {
    if found.highs[slot][lane] == found.least[lane] { least <= found.lows[slot][lane] + slot }
  }

  claim every slot in 0..count {
    if found.highs[slot][lane] == found.most[lane] { most >= found.lows[slot][lane] + 15 - slot }
  }

  claim least == u32.max_value() or any slot in 0..count {
    found.highs[slot][lane] == found.least[lane] and least == found.lows[slot][lane] + slot
  }

  claim most == 0 or any slot in 0..count {
    found.highs[slot][lane] == found.most[lane] and most == found.lows[slot][lane] + 15 - slot
  }

  if count > 0 {
    keys_are_extremes(found, lane, count - 1)
    slot_fits_below(found.lows[count - 1][lane], count - 1)
    slot_fits_below(found.lows[count - 1][lane], 16 - count)
  }
}

proof fn least_key_is_first(found: Positions, lane: Lane, slot: Slot) {
  require found.has_extremes(lane, 16), every other in 0..16 { found.key(lane, other) % 16 == 0 }

  spec first = found.least_key(lane, 16) & 15
  claim found.key(lane, first) + Int(slot < first) * 16 <= found.key(lane, slot)

  keys_are_extremes(found, lane, 16)
  prove found.highs[first][lane] == found.least[lane]
    and found.least_key(lane, 16) == found.lows[first][lane] + first
}

proof fn most_key_is_first(found: Positions, lane: Lane, slot: Slot) {
  require found.has_extremes(lane, 16), every other in 0..16 { found.key(lane, other) % 16 == 0 }

  spec last = (found.most_key(lane, 16) ^ 15) & 15
  claim found.key(lane, slot) <= found.key(lane, last) - Int(slot < last) * 16

  keys_are_extremes(found, lane, 16)
  most = found.most_key(lane, 16)
  prove (most ^ 15) & 15 == 15 - most % 16 by bits
  prove found.highs[last][lane] == found.most[lane] and most == found.lows[last][lane] + 15 - last
}

// The slot and the colour that each place in Pairs gets its endpoint from.
spec fn end_slot(lowest: Row<u32>, highest: Row<u32>, k: Int) -> Slot {
  require 0 <= k < 32

  (if k % 2 == 0 { lowest[k / 2] } else { highest[k / 2] }) & 15
}

spec fn end_colour(strip: Strip, lowest: Row<u32>, highest: Row<u32>, k: Int) -> Colour {
  require 0 <= k < 32

  strip.colour(k / 2, end_slot(lowest, highest, k))
}

// An endpoint that has only its first few channels.
spec fn packed_up_to(colour: Colour, count: Int) -> u16 {
  opaque

  (if count > 0 { placed_shade(colour.red, 0) } else { 0 })
    | (if count > 1 { placed_shade(colour.green, 1) } else { 0 })
    | (if count > 2 { placed_shade(colour.blue, 2) } else { 0 })
}

proof fn shade_is_packed(colour: Colour, channel: Channel) {
  claim packed_up_to(colour, channel + 1)
    == packed_up_to(colour, channel) | placed_shade(value_of(colour, channel), channel)
}
