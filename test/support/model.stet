// A plain model of levels, from the rules in README.md and NOTES.md alone, for tests and scripts.

import tiletex { Colour, Image, encode }

pub fn plain_sizes(width: Int, height: Int) -> List<(Int, Int)> {
  var sizes: List<(Int, Int)> = [(width, height)], across = width, down = height
  while across > 1 or down > 2 {
    if across > 1 { across /= 2 }
    if down > 2 { down = max(down / 2, 2) }
    sizes.push((across, down))
  }

  sizes
}

pub fn header(version: u8, width: Int, height: Int) -> List<u8> {
  var stored = copy "tiletex".bytes
  stored.push(version)
  stored.put_le32(u32(width))
  stored.put_le32(u32(height))
  stored
}

// Makes one map with levels from a map of version 1 for each level.
pub fn joined(maps: [List<u8>]) -> List<u8> {
  var stored = header(2, maps[0].load_le32(8), maps[0].load_le32(12))
  for map in maps { stored.extend(map[16..]) }
  stored
}

// The next level's image. After the last level, that's the same one.
pub fn plain_shrink(source: Image) -> Image {
  (width, height) = plain_sizes(source.width, source.height).get(1) else return source
  Image.filled_by(width, height, (x, y) => {
    var sums = [0; 3]
    for row in y * source.height / height..((y + 1) * source.height).ceil_div(height) {
      for column in x * source.width / width..((x + 1) * source.width).ceil_div(width) {
        area = overlap(x, width, column, source.width) * overlap(y, height, row, source.height)
        colour = source.pixel(column, row)
        for i, value in [colour.red, colour.green, colour.blue] { sums[i] += area * value }
      }
    }

    means =
      sums.map(sum => u8(sum.mul_div(1, source.pixels.size, :half_even) else panic("too large")))
    Colour(means[0], means[1], means[2])
  })
}

// What the a'th of m parts of a line shares with the b'th of n, if the line is m * n long.
fn overlap(a: Int, m: Int, b: Int, n: Int) -> Int {
  min((a + 1) * n, (b + 1) * m) - max(a * n, b * m)
}

// Holds each level's whole image, and encodes it alone.
pub fn plain_levels(source: Image) -> List<u8> {
  var maps = List<List<u8>>(), level = copy source
  for _ in plain_sizes(source.width, source.height) {
    maps.push(encode(level))
    level = plain_shrink(level)
  }

  joined(maps)
}
