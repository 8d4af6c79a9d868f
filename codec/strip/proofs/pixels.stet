// Why the least score picks a nearest blend, and why the costs stand for true errors.

part of pixels

spec fn dot(a: Colour, b: Colour) -> Int { a.red * b.red + a.green * b.green + a.blue * b.blue }

spec fn Strip.square(self, lane: Lane, slot: Int) -> Int {
  if 0 <= slot < 16 { dot(@colour(lane, slot), @colour(lane, slot)) } else { 0 }
}

spec fn part_at(parts: [Row<Part>; 16], slot: Int, lane: Lane) -> Int {
  if 0 <= slot < 16 { parts[slot][lane] } else { 0 }
}

spec fn total_cost(
  start: Colours,
  totals: Axes,
  bases: Row<Base>,
  parts: [Row<Part>; 16],
  lane: Lane,
) -> Int {
  opaque

  16 * start.square(lane)
    - 2 * start.along(lane, totals, 0)
    - 4 * bases[lane]
    + range_list(0, 16).sum(slot => part_at(parts, slot, lane))
}

// The index that was shifted in so many steps ago.
spec fn index_behind(indices: u32, count: Int) -> Int {
  require 1 <= count <= 16

  (indices >> (32 - 2 * count)) & 3
}

spec fn is_palette(blends: [Colours; 4], lane: Lane, palette: [Colour; 4]) -> Bool {
  blends[0].holds(lane, palette[0])
    and blends[1].holds(lane, palette[1])
    and blends[2].holds(lane, palette[2])
    and blends[3].holds(lane, palette[3])
    and palette[0].red + palette[3].red == palette[1].red + palette[2].red
    and palette[0].green + palette[3].green == palette[1].green + palette[2].green
    and palette[0].blue + palette[3].blue == palette[1].blue + palette[2].blue
}

spec fn are_score_axes(axes: Axes, start: Colours, blend: Colours, lane: Lane) -> Bool {
  axes.holds(
    lane,
    8 * (start.red_green[2 * lane] - blend.red_green[2 * lane]),
    8 * (start.red_green[2 * lane + 1] - blend.red_green[2 * lane + 1]),
    8 * (start.blue[2 * lane] - blend.blue[2 * lane]),
  )
}

spec fn are_bases(bases: [Row<Base>; 3], blends: [Colours; 4], lane: Lane) -> Bool {
  (start, first, second, end) =
    (blends[0].square(lane), blends[1].square(lane), blends[2].square(lane), blends[3].square(lane))
  bases[0][lane] == 4 * (start + end - first - second)
    and bases[1][lane] == 4 * (end - second) + 1
    and bases[2][lane] == 4 * (end - first) + 2
}

// `gain` is four times the difference between the error at this index and at index 0.
spec fn is_best_index(colour: Colour, palette: [Colour; 4], index: Int, gain: Int) -> Bool {
  opaque

  0 <= index < 4
    and squared_error(colour, palette[index]) == nearest_error(colour, palette)
    and gain == 4 * (nearest_error(colour, palette) - squared_error(colour, palette[0]))
}

proof fn score_is_nearest(
  colours: Colours,
  blends: [Colours; 4],
  to_first: Axes,
  to_second: Axes,
  bases: [Row<Base>; 3],
  lane: Lane,
  colour: Colour,
  palette: [Colour; 4],
) {
  require colours.holds(lane, colour),
    is_palette(blends, lane, palette),
    are_bases(bases, blends, lane)
  require are_score_axes(to_first, blends[0], blends[1], lane),
    are_score_axes(to_second, blends[0], blends[2], lane)

  spec score = least_score(colours, to_first, to_second, bases, lane)
  claim is_best_index(colour, palette, score & 3, 4 * (score >> 2) - bases[0][lane])

  one = colours.along(lane, to_first, bases[1][lane])
  two = colours.along(lane, to_second, bases[2][lane])
  moved = bases[0][lane] - 4 * squared_error(colour, palette[0])
  prove one == moved + 4 * squared_error(colour, palette[1]) + 1
  prove two == moved + 4 * squared_error(colour, palette[2]) + 2
  prove one + two == moved + 4 * squared_error(colour, palette[3]) + 3
}

proof fn error_expands(a: Colour, b: Colour) {
  claim squared_error(a, b) == dot(a, a) - 2 * dot(a, b) + dot(b, b)
}

spec fn Strip.channel_sum(self, lane: Lane, channel: Channel, count: Int) -> Int {
  range_list(0, count).sum(slot => @value(lane, channel, slot))
}

spec fn Strip.value(self, lane: Lane, channel: Channel, slot: Int) -> Int {
  if 0 <= slot < 16 { @planes[channel][slot / 4][4 * lane + slot % 4] } else { 0 }
}

proof fn total_is_sum(strip: Strip, lane: Lane, channel: Channel) {
  claim strip.totals[channel][lane] == strip.channel_sum(lane, channel, 16)

  prove strip.totals[channel][lane] == tile_total(strip.planes[channel], lane)
}

proof fn cost_is_error(
  strip: Strip,
  fits: Fits,
  lane: Lane,
  start: Colours,
  totals: Axes,
  bases: Row<Base>,
  parts: [Row<Part>; 16],
) {
  spec palette = unpacked(fits.endpoints[lane]).palette()

  require start.holds(lane, palette[0])
  require totals.holds(lane, strip.totals[0][lane], strip.totals[1][lane], strip.totals[2][lane])
  require fits.costs[lane] == total_cost(start, totals, bases, parts, lane)
  require every slot in 0..16 {
    is_best_index(
      strip.colour(lane, slot),
      palette,
      (fits.indices[lane] >> (2 * slot)) & 3,
      4 * parts[slot][lane] - bases[lane],
    )
  }

  claim strip.is_costed(fits, lane)
  claim fits.costs[lane] + strip.squares(lane)
    == strip.block(lane).least_error(unpacked(fits.endpoints[lane]))

  block = strip.block(lane)
  stored = fits.tile(lane)
  prove every slot in 0..16 {
    block.pixel_error(stored, slot) == block.least_pixel_error(stored.endpoints, slot)
  } by {
    prove stored.colour(slot) == palette[(fits.indices[lane] >> (2 * slot)) & 3]
  }

  prove block.error(stored) == block.least_error(stored.endpoints)
  prove every slot in 0..16 {
    4 * block.least_pixel_error(stored.endpoints, slot)
      == 4 * parts[slot][lane]
        - bases[lane]
        + 4 * squared_error(strip.colour(lane, slot), palette[0])
  }

  errors_add_up(strip, lane, stored.endpoints, palette[0], bases[lane], parts, 16)
  total_is_sum(strip, lane, 0)
  total_is_sum(strip, lane, 1)
  total_is_sum(strip, lane, 2)
  prove start.along(lane, totals, 0) == strip.sum_along(lane, palette[0], 16)
}

spec fn Strip.sum_along(self, lane: Lane, colour: Colour, count: Int) -> Int {
  colour.red * @channel_sum(lane, 0, count)
    + colour.green * @channel_sum(lane, 1, count)
    + colour.blue * @channel_sum(lane, 2, count)
}

proof fn errors_add_up(
  strip: Strip,
  lane: Lane,
  endpoints: Endpoints,
  start: Colour,
  base: Int,
  parts: [Row<Part>; 16],
  count: Int,
) {
  require 0 <= count <= 16
  require every slot in 0..16 {
    4 * strip.block(lane).least_pixel_error(endpoints, slot)
      == 4 * parts[slot][lane] - base + 4 * squared_error(strip.colour(lane, slot), start)
  }

  claim 4 * range_list(0, count).sum(slot => strip.block(lane).least_pixel_error(endpoints, slot))
    == 4 * range_list(0, count).sum(slot => part_at(parts, slot, lane))
      + 4 * range_list(0, count).sum(slot => strip.square(lane, slot))
      + count * (4 * dot(start, start) - base)
      - 8 * strip.sum_along(lane, start, count)

  if count > 0 {
    errors_add_up(strip, lane, endpoints, start, base, parts, count - 1)
    error_expands(strip.colour(lane, count - 1), start)
    prove every channel in 0..3 {
      strip.channel_sum(lane, channel, count)
        == strip.channel_sum(lane, channel, count - 1) + strip.value(lane, channel, count - 1)
    }

    prove strip.sum_along(lane, start, count)
      == strip.sum_along(lane, start, count - 1) + dot(strip.colour(lane, count - 1), start)
  }
}

pub proof fn slot_holds_colour(strip: Strip, lane: Lane, slot: Slot) {
  claim strip.slots[slot].holds(lane, strip.colour(lane, slot))
}
