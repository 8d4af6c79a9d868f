import ../test/support/helpers { random_image }
import ../test/support/model { plain_levels }

fn expect_plain_tiles(width: Side, height: Side, step: Size) {
  source = random_image(width, height, u32(100 * width + height))
  expected = plain_levels(source)
  var tiles = List.filled(expected.size - 16, u8(0xaa))
  encode_levels(edit tiles, width, height, step, (x, y) => source.pixel(x, y))
  expect tiles == expected[16..]
}

test "each level has the tiles of its image alone, wherever its bands end" {
  expect_plain_tiles(each(1, 5), each(1..=27), each(1, 2, 3, 7))
}

test "so do levels that are wide enough for strips" {
  expect_plain_tiles(each(128, 135), each(2, 16, 19), 5)
}
