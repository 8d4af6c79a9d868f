// Colours and endpoints, with one in each lane.

import ../tile { BlendIndex, Channel, Endpoints, blend, endpoint_colour }
import ../image { Colour }
import ./vectors { Lane, Pairs, Row, halves, lanes, pair_sum, set_pairs }

pub type Value = i16 where 0 <= it <= 255

// Blue is paired with 0.
pub data Colours { red_green: Pairs<Value> = [0; 2 * lanes], blue: Pairs<Value> = [0; 2 * lanes] }

// A weight for each channel, laid out as Colours are.
pub data Axes { red_green: Pairs<i16> = [0; 2 * lanes], blue: Pairs<i16> = [0; 2 * lanes] }

pub type Offset = i32 where -(1 << 24) < it < 1 << 24

pub inline fn Colours.of(value: pure fn(Channel, Lane) -> Value) -> Colours {
  claim every lane in 0..lanes {
    result.holds(lane, Colour(u8(value(0, lane)), u8(value(1, lane)), u8(value(2, lane))))
  }

  var made = Colours {}
  set_pairs(edit made.red_green, lane => value(0, lane), lane => value(1, lane))
  set_pairs(edit made.blue, lane => value(2, lane), _ => 0)
  made
}

pub inline fn Axes.of(weight: pure fn(Channel, Lane) -> i16) -> Axes {
  claim every lane in 0..lanes {
    result.holds(lane, weight(0, lane), weight(1, lane), weight(2, lane))
  }

  var made = Axes {}
  set_pairs(edit made.red_green, lane => weight(0, lane), lane => weight(1, lane))
  set_pairs(edit made.blue, lane => weight(2, lane), _ => 0)
  made
}

pub spec fn Colours.holds(self, lane: Lane, colour: Colour) -> Bool {
  @red_green[2 * lane] == colour.red
    and @red_green[2 * lane + 1] == colour.green
    and @blue[2 * lane] == colour.blue
    and @blue[2 * lane + 1] == 0
}

pub spec fn Axes.holds(self, lane: Lane, red: Int, green: Int, blue: Int) -> Bool {
  @red_green[2 * lane] == red and @red_green[2 * lane + 1] == green and @blue[2 * lane] == blue
}

// Adds a colour's dot product with its axis to `from`, which costs nothing more.
pub inline fn Colours.along(self, lane: Lane, axes: Axes, from: Offset) -> i32 {
  from
    + pair_sum(lane, k => i32(@red_green[k]) * i32(axes.red_green[k]))
    + pair_sum(lane, k => i32(@blue[k]) * i32(axes.blue[k]))
}

pub inline fn Colours.square(self, lane: Lane) -> i32 {
  pair_sum(lane, k => i32(@red_green[k]) * i32(@red_green[k]))
    + pair_sum(lane, k => i32(@blue[k]) * i32(@blue[k]))
}

pub spec fn value_of(colour: Colour, channel: Channel) -> u8 {
  if channel == 0 { colour.red } else if channel == 1 { colour.green } else { colour.blue }
}

pub spec fn unpacked(endpoints: u32) -> Endpoints {
  Endpoints { start: u16.wrap(endpoints), end: u16(endpoints >> 16) }
}

// One channel of one of the four colours that a lane's endpoints give.
pub spec fn blend_of(endpoints: u32, index: BlendIndex, channel: Channel) -> u8 {
  opaque

  value_of(unpacked(endpoints).colour(index), channel)
}

pub proof fn blends_are_plain(endpoints: Row<u32>, channel: Channel) {
  spec outer = outer_blends(endpoints, channel)
  claim every lane in 0..16 {
    outer[2 * lane] == blend_of(endpoints[lane], 0, channel)
      and inner_blends(outer)[2 * lane] == blend_of(endpoints[lane], 1, channel)
      and inner_blends(outer)[2 * lane + 1] == blend_of(endpoints[lane], 2, channel)
      and outer[2 * lane + 1] == blend_of(endpoints[lane], 3, channel)
  }
}

pub inline fn top_shade(channel: Channel) -> u16 {
  if channel == 1 { 63 } else { 31 }
}

// Where a channel's shade lies in an endpoint.
pub inline fn shade_shift(channel: Channel) -> Int {
  if channel == 0 { 11 } else if channel == 1 { 5 } else { 0 }
}

// `tile.expand`, in 16 bits.
pub inline fn expand(shade: u16, channel: Channel) -> Value {
  require shade <= top_shade(channel)

  i16(if channel == 1 { (shade * 65) >> 4 } else { (shade * 33) >> 2 })
}

// One channel of both endpoints, which are the blends at indices 0 and 3.
pub inline fn outer_blends(endpoints: Row<u32>, channel: Channel) -> Pairs<Value> {
  claim every lane in 0..16 {
    result[2 * lane] == value_of(endpoint_colour(u16.wrap(endpoints[lane])), channel)
      and result[2 * lane + 1] == value_of(endpoint_colour(u16(endpoints[lane] >> 16)), channel)
  } by bits

  packed = halves(endpoints)
  var outer: Pairs<Value> = [0; 2 * lanes]
  for k in 0..2 * lanes {
    outer[k] = expand((packed[k] >> shade_shift(channel)) & top_shade(channel), channel)
  }

  outer
}

// From one channel's blends at indices 0 and 3, returns the ones at 1 and 2.
pub inline fn inner_blends(outer: Pairs<Value>) -> Pairs<Value> {
  claim every lane in 0..16 {
    result[2 * lane] == blend(u8(outer[2 * lane]), u8(outer[2 * lane + 1]), 1)
      and result[2 * lane + 1] == blend(u8(outer[2 * lane]), u8(outer[2 * lane + 1]), 2)
  }

  var opposite: Pairs<Value> = [0; 2 * lanes], inner: Pairs<Value> = [0; 2 * lanes]
  set_pairs(edit opposite, lane => outer[2 * lane + 1], lane => outer[2 * lane])
  for k in 0..2 * lanes {
    // 21,846 / 65,536 is near enough to a third for these sums.
    inner[k] = i16((u32(u16(outer[k] + outer[k] + opposite[k] + 1)) * 21_846) >> 16)
  }

  inner
}
