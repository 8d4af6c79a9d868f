import random
import sim
import tasks
import tiletex { Colour, Point, Texture, encode_by, open }
import ../support/helpers { SideUpTo40, black, blue, green, grey, random_levels, red, white }
import ../support/model { joined, plain_sizes }

// A map of 64 by 32, each of whose levels is one colour.
fn coloured_levels() -> List<u8> {
  colours = [black, white, red, green, blue, black, black]
  var maps = List<List<u8>>()
  for number, (width, height) in plain_sizes(64, 32) {
    maps.push(encode_by(width, height, (_, _) => colours[number]))
  }

  joined(maps)
}

// A point of that map, in level 0's pixels.
fn at(x: F64, y: F64) -> Point { Point(x / 64.0, y / 32.0) }

// Samples with the neighbours in both orders.
fn sample(map: Texture, point: Point, a: Point, b: Point) -> Colour {
  colour = map.trilinear_from(point, a, b)
  expect map.trilinear_from(point, b, a) == colour
  colour
}

fn coloured(point: Point, a: Point, b: Point) -> Colour {
  stored = coloured_levels()
  sample(open(stored), point, a, b)
}

test "steps on the equator" {
  expect coloured(at(16, 16), at(17, 16), at(16, 17)) == black
  expect coloured(at(16, 16), at(17.5, 16), at(16, 17)) == grey(128)
  expect coloured(at(16, 16), at(18, 16), at(16, 18)) == white
  expect coloured(at(16, 16), at(16, 16), at(16, 16)) == black
}

test "the longer step decides" {
  expect coloured(at(16, 16), at(20, 16), at(16, 17)) == red
  expect coloured(at(16, 16), at(12, 16), at(16, 15)) == red
  expect coloured(at(16, 16), at(17, 16), at(16, 24)) == green
}

test "a slanted step" {
  expect coloured(at(16, 16), at(19, 20), at(16, 17)) == Colour(191, 64, 0)
}

test "a step across is shorter away from the equator" {
  y = each(8.0, 24.0)
  expect coloured(at(16, y), at(20, y), at(16, y + 1.0)) == Colour(255, 149, 149)
}

test "steps at the top and bottom edges" {
  expect coloured(at(16, 0), at(32, 0), at(16, 2)) == white
  expect coloured(at(16, -10), at(16, -20), at(16, 4)) == red
  expect coloured(at(16, 32), at(32, 32), at(16, 40)) == black
}

test "a level measures steps in its own pixels" {
  stored = coloured_levels()
  level = open(stored).level(1)
  expect sample(level, at(16, 16), at(18, 16), at(16, 17)) == white
  expect sample(level, at(16, 16), at(20, 16), at(16, 17)) == red
}

test "a thin line fades with levels, and is the bilinear sample without" {
  with_levels = each(true, false)
  stored = encode_by(4096, 8, (x, _) => if x % 64 == 0 { white } else { black }, with_levels)
  map = open(stored)
  for (x, value) in [(8.0, u8(16)), (16.0, 8), (24.0, 0), (0.0, 8)] {
    point = Point(x / 4096.0, 0.5)
    expect sample(map, point, Point((x + 16.0) / 4096.0, 0.5), point)
      == if with_levels { grey(value) } else { map.bilinear(point.u, point.v) }
  }
}

test "the seam doesn't show when a renderer keeps u within one turn" {
  stored = coloured_levels()
  first = each(0, -32)  // The jump in u is at the map's edge, or half way round, as with atan2.
  for x in 0..64 {
    (here, right) = (F64(first + x), F64(first + (x + 2) % 64))
    expect sample(open(stored), at(here, 16), at(right, 16), at(here, 17)) == white
    expect sample(open(stored), at(right, 16), at(here, 16), at(right, 17)) == white
  }
}

test "each pole keeps its half's colour, however far off the neighbours are" {
  stored = encode_by(16, 8, (_, y) => if y < 4 { white } else { black }, with_levels: true)
  (v, colour) = each((-1.0, white), (0.0, white), (1.0, black), (2.0, black))
  for row in -1..=9 {
    neighbour = Point(0.6, F64(row) / 8.0)
    expect sample(open(stored), Point(0.1, v), neighbour, neighbour) == colour
  }
}

test "the colour is trilinear's, at the first point" (
  width: SideUpTo40,
  height: SideUpTo40,
  seed: u32,
) {
  stored = joined(random_levels(width, height, seed))
  map = open(stored)
  var rng = random.new(seed)
  for _ in 0..20 {
    // A step straight down between 64ths is exact.
    (v, below) = (F64(rng.below(65)) / 64.0, F64(rng.below(65)) / 64.0)
    point = Point(3.0 * rng.float() - 1.0, v)
    expect sample(map, point, point, Point(point.u, below))
      == map.trilinear(point.u, v, (below - v).abs() * F64(height))
  }
}

test "any finite numbers are allowed" (numbers: [F64; 6], seed: u32) {
  if not numbers.all(number => number.is_finite()) { return }
  [u, v, a_u, a_v, b_u, b_v] = numbers
  stored = joined(random_levels(13, 9, seed))
  _ = sample(open(stored), Point(u, v), Point(a_u, a_v), Point(b_u, b_v))
}

test "the largest numbers neither overflow nor blur" {
  most = F64.max_value()
  expect coloured(Point(most, -most), Point(-most, -most), at(0, 2)) == white
  expect coloured(Point(-most, 0.5), Point(most, 0.5), at(4, 16)) == red
  expect coloured(at(0, 16), Point(most, most), Point(-most, -most)) == blue
}

test "any of the six numbers panics if it isn't finite, with levels or without" {
  var numbers = [0.5; 6]
  numbers[each(0..6)] = each(F64.nan(), F64.infinity(), -F64.infinity())
  [u, v, a_u, a_v, b_u, b_v] = numbers
  stored = encode_by(8, 8, (_, _) => white, with_levels: each(true, false))
  sim.allow_panics(1)
  expect tasks.isolated(() => {
    open(stored).trilinear_from(Point(u, v), Point(a_u, a_v), Point(b_u, b_v))
  }) fails tasks.StopReport { .. }
}
