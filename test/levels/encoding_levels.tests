import tiletex { Colour, Image, Point, Side, encode, encode_by, open }
import ../support/helpers { SideUpTo13, black, green, grey, grey_image, random_image, red }
import ../support/model { joined, plain_levels }

const footprints = [0.0, 1.0, 1.5, 2.0, 3.0, 4.0, 7.0, 8.0, 13.0, 16.0, 99.0, F64.infinity()]

fn encoded_greys(width: Side, height: Side, values: [u8], with_levels: Bool = false) -> List<u8> {
  encode(grey_image(width, height, values), with_levels)
}

test "the sizes of small maps with levels" {
  (width, height, count, size) = each((5, 7, 3, 64), (8, 1, 4, 56), (1, 2, 1, 24))
  stored = encode(random_image(width, height, 1), with_levels: true)
  expect (stored[7], open(stored).level_count, stored.size) == (2, count, size)
}

test "the smallest map with levels has just one" {
  stored = encode_by(1, 1, (_, _) => red, with_levels: true)
  map = open(stored)
  expect (stored.size, stored[7], map.level_count) == (24, 2, 1)
  expect map.trilinear(0.3, 0.9, each(2.0, F64.infinity())) == red
}

test "a gradient's sizes and colours, without levels and with them" {
  source = Image.filled_by(256, 128, (x, y) => Colour(u8(x), u8(2 * y), 90))
  (alone, with_levels) = (encode(source), encode(source, with_levels: true))
  expect (alone.size, with_levels.size) == (16_400, 21_880)
  expect open(alone).pixel(200, 50) == Colour(201, 98, 90)
  expect open(alone).bilinear(1.25, 0.5) == Colour(64, 128, 90)

  map = open(with_levels)
  expect map.trilinear(1.25, 0.5, 6.0) == Colour(66, 126, 90)
  expect map.trilinear_from(Point(0.25, 0.5), Point(0.27, 0.5), Point(0.25, 0.51))
    == Colour(66, 126, 90)
}

test "the levels of odd sides, worked by hand" {
  row = [u8(0), 50, 100, 150, 250]
  expect encoded_greys(5, 1, row, with_levels: true) == joined([
    encoded_greys(5, 1, row),
    encoded_greys(2, 1, [40, 180]),
    encoded_greys(1, 1, [110]),
  ])
  column = [u8(255), 90, 0]
  expect encoded_greys(1, 3, column, with_levels: true)
    == joined([encoded_greys(1, 3, column), encoded_greys(1, 2, [200, 30])])
}

test "levels with ties, worked by hand" {
  row = [u8(0), 41, 0, 255]
  expect encoded_greys(4, 1, row, with_levels: true)
    == joined([encoded_greys(4, 1, row), encoded_greys(2, 1, [20, 128]), encoded_greys(1, 1, [74])])
}

test "both ways of encoding give each level the tiles of its image alone" (
  width: SideUpTo13,
  height: SideUpTo13,
  seed: u32,
) {
  source = random_image(width, height, seed)
  expected = plain_levels(source)
  expect encode(source, with_levels: true) == expected
  expect encode_by(width, height, (x, y) => source.pixel(x, y), with_levels: true) == expected
}

test "a thin line fades to its mean, and crosses the seam" {
  stored = encode_by(4096, 8, (x, _) => grey(if x % 64 == 0 { 255 } else { 0 }), with_levels: true)
  map = open(stored)
  for (x, value) in [(8, 16), (0, 8), (4096, 8), (16, 8), (-4, 4), (4092, 4), (24, 0)] {
    expect map.trilinear(F64(x) / 4096.0, 0.5, 16.0) == grey(u8(value))
  }

  for step in 0..8192 {
    expect map.trilinear(F64(step) / 8192.0, 0.5, 16.0).green <= 16
  }
}

test "each pole keeps its half's colour, at any footprint" {
  stored = encode_by(16, 8, (_, y) => grey(if y < 4 { 255 } else { 0 }), with_levels: true)
  map = open(stored)
  u = each(-0.1, 0.0, 0.37, 1.0)
  for footprint in footprints {
    for v in [0.0, -1.0] { expect map.trilinear(u, v, footprint) == grey(255) }
    for v in [1.0, 2.0] { expect map.trilinear(u, v, footprint) == grey(0) }
  }
}

test "one pole's row never reaches the other pole, at any height" {
  height = each(2..=25)
  (white_row, far_pole) = each((0, 1.0), (height - 1, 0.0))
  stored =
    encode_by(3, height, (_, y) => grey(if y == white_row { 255 } else { 0 }), with_levels: true)
  for footprint in footprints {
    expect open(stored).trilinear(0.2, far_pole, footprint) == grey(0)
  }
}

test "in a level over 4 high, one pole's colours never change the other's" (
  width: SideUpTo13,
  seed: u32,
) {
  for height in 5..=47 {
    (source, other) = (random_image(width, height, seed), random_image(width, height, ~seed))
    stored = encode(source, with_levels: true)
    map = open(stored)
    for (changed_row, far_pole) in [(0, 1.0), (height - 1, 0.0)] {
      changed = encode_by(width, height, (x, y) => {
        if y == changed_row { other.pixel(x, y) } else { source.pixel(x, y) }
      }, with_levels: true)

      for number in 0..map.level_count {
        (before, after) = (map.level(number), open(changed).level(number))
        if before.height <= 4 { break }
        for x in 0..before.width {
          u = (F64(x) + 0.5) / F64(before.width)
          expect after.bilinear(u, far_pole) == before.bilinear(u, far_pole)
        }
      }
    }
  }
}

test "in a level at most 4 high, one pole can tint the other" {
  stored = encode_by(64, 32, (x, y) => {
    if y >= 16 { black } else if x < 32 { red } else { green }
  }, with_levels: true)

  map = open(stored)
  olive = Colour(74, 97, 0)
  expect [4.0, 8.0, 16.0, 32.0, F64.infinity()].map(
    footprint => map.trilinear(0.25, 1.0, footprint)
  ) == [black, black, olive, olive, black]
}

test "a row that straddles the equator is shared by both halves" {
  column = [u8(255), 255, 255, 0, 0, 0]
  expect encoded_greys(1, 6, column, with_levels: true) == joined([
    encoded_greys(1, 6, column),
    encoded_greys(1, 3, [255, 128, 0]),
    encoded_greys(1, 2, [213, 43]),
  ])
}
