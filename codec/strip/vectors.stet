// A strip is 16 whole tiles side by side. The modules in this folder fit them all at once, with one
// tile in each lane of the processor's vectors, and get the very tiles that the plain code gets.
//
// An array of 64 bytes is one vector, and a `for` over it is a few instructions. Sums of products
// are written in the shapes that become a single one. The ranges on the types let the compiler
// prove that nothing overflows, so that it leaves no guards in those loops. After an edit, build
// with -v, and see that no loop here has scalar code.

import ../tile { tile_side }

pub const lanes = 16
pub const strip_width = lanes * tile_side

pub type Lane = Int where 0 <= it < lanes

// A lane has one 32-bit number in a Row, two of 16 bits in Pairs, and four bytes in a Line.
pub type Row<T> = [T; lanes]
pub type Pairs<T> = [T; 2 * lanes]
pub type Line<T> = [T; strip_width]

// A byte for each pixel of a strip.
pub type Plane<T> = [Line<T>; tile_side]

pub inline fn set_pairs<T: Plain>(
  edit pairs: Pairs<T>,
  first: fn(Lane) -> T,
  second: fn(Lane) -> T,
) {
  for lane in 0..lanes {
    pairs[2 * lane] = first(lane)
    pairs[2 * lane + 1] = second(lane)
  }
}

// These two only change how a vector is read, and take no instructions.
pub inline fn halves(words: Row<u32>) -> Pairs<u16> {
  var pairs = [u16(0); 2 * lanes]
  set_pairs(edit pairs, lane => u16.wrap(words[lane]), lane => u16(words[lane] >> 16))
  pairs
}

pub inline fn from_halves(pairs: Pairs<u16>) -> Row<u32> {
  claim every lane in 0..lanes {
    u16.wrap(result[lane]) == pairs[2 * lane] and result[lane] >> 16 == pairs[2 * lane + 1]
  }

  var words = [u32(0); lanes]
  for lane in 0..lanes {
    words[lane] = u32(pairs[2 * lane]) | (u32(pairs[2 * lane + 1]) << 16)
  }

  words
}

// Gives each pixel of a line the byte of its tile's indices that its own two bits are in.
pub inline fn index_line(indices: Row<u32>, down: Int) -> Line<u8> {
  require 0 <= down < tile_side
  claim every x in 0..strip_width { result[x] == u8.wrap(indices[x / 4] >> (8 * down)) }

  var line = [u8(0); strip_width]
  for lane in 0..lanes {
    for across in 0..tile_side {
      line[4 * lane + across] = u8.wrap(indices[lane] >> (8 * down))
    }
  }

  line
}

// These add up a term for each of a lane's places in Pairs, in a Line and in a Plane.
pub inline fn pair_sum(lane: Lane, term: fn(Int) -> i32) -> i32 {
  term(2 * lane) + term(2 * lane + 1)
}

pub inline fn line_sum(lane: Lane, term: fn(Int) -> i32) -> i32 {
  term(4 * lane) + term(4 * lane + 1) + term(4 * lane + 2) + term(4 * lane + 3)
}

pub inline fn plane_sum(lane: Lane, term: fn(Int, Int) -> i32) -> i32 {
  line_sum(lane, x => term(0, x))
    + line_sum(lane, x => term(1, x))
    + line_sum(lane, x => term(2, x))
    + line_sum(lane, x => term(3, x))
}

pub inline fn any_lane(test: fn(Lane) -> Bool) -> Bool {
  var passed: u32 = 0
  for lane in 0..lanes {
    passed |= if test(lane) { u32(1) << lane } else { 0 }
  }

  passed != 0
}
