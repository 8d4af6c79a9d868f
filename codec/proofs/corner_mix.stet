// Why the vector mix gives the plain one's colour.

part of corner_mix

type Corner = Int where 0 <= it < 4
type Lane = Int where 0 <= it < 16

// Which corner a lane belongs to, and which of a colour's channels it holds.
spec fn corner_of(k: Lane) -> Corner { k / 8 * 2 + k % 2 }

spec fn channel_of(colour: Colour, k: Lane) -> u8 {
  if k % 8 / 2 == 1 { colour.green } else if k % 8 / 2 == 2 { colour.blue } else { colour.red }
}

// What a lane has to hold before it's mixed.
spec fn lane_value(words: [u64; 4], slot: Slot, k: Lane) -> u8 {
  channel_of(Tile.from_word(words[corner_of(k)]).colour(corner_slot(slot, corner_of(k))), k)
}

// One channel of the four corners, where `k` is its first lane.
spec fn lanes_from(values: Lanes<Value>, k: Int) -> [u8; 4] {
  require 0 <= k <= 6

  [u8(values[k]), u8(values[k + 1]), u8(values[k + 8]), u8(values[k + 9])]
}

spec fn mixed_pair(columns: [i16; 8], shares: [AcrossShare; 8], k: Corner) -> Int {
  (
    (columns[2 * k] + 0x8000) * shares[2 * k] + (columns[2 * k + 1] + 0x8000) * shares[2 * k + 1]
      + 0x8000
  ) / 65_536
}

proof fn lies_between(a: Int, b: Int, weight: Weight, least: Int, most: Int) {
  require least <= a <= most, least <= b <= most
  claim 256 * least <= (256 - weight) * a + weight * b <= 256 * most
}

proof fn lane_is_read(word: u64, slot: Slot, k: Lane, start: u8, end: u8, index: u16, value: u16) {
  require start == channel_of(endpoint_colour(u16.wrap(word)), k)
  require end == channel_of(endpoint_colour(u16.wrap(word >> 16)), k)
  require index == u16.wrap(word >> (32 + 2 * slot))
  require value == blend(start, end, index & 3)
  claim value == channel_of(Tile.from_word(word).colour(slot), k)

  prove index & 3 == Tile.from_word(word).index(slot) by bits
}
