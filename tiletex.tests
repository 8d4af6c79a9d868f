import random
import sim
import tasks
import ./codec/block { Block }
import ./codec/refit { fit_tile }
import ./test/support/helpers {
  SideUpTo13, blue, green, random_image, random_map, red, stored_map, white,
}
import ./test/support/model

// A map of 5 by 5 pixels, whose four tiles are red, green, blue and white.
fn four_tiles() -> List<u8> { stored_map(5, 5, [0xf800, 0x07e0, 0x001f, 0xffff]) }

// Reads a pixel a bit at a time, from the format's description alone.
fn plain_pixel(stored: [u8], width: Int, x: Int, y: Int) -> Colour {
  first_bit = 128 + 64 * (y / 4 * width.ceil_div(4) + x / 4)
  index = bits_at(stored, first_bit + 32 + 8 * (y % 4) + 2 * (x % 4), 2)
  channels = [(11, 5), (5, 6), (0, 5)].map(((offset, depth)) => {
    start = repeat_bits(bits_at(stored, first_bit + offset, depth), depth)
    end = repeat_bits(bits_at(stored, first_bit + 16 + offset, depth), depth)
    u8((start + (end - start) * F64(index) / 3.0).round().to_int() else panic("not finite"))
  })

  Colour(channels[0], channels[1], channels[2])
}

fn bits_at(stored: [u8], first: Int, count: Int) -> Int {
  var number = 0
  for bit in reverse first..first + count {
    number = 2 * number + Int((stored[bit / 8] >> (bit % 8)) & 1)
  }

  number
}

fn repeat_bits(shade: Int, depth: Int) -> F64 { F64(((shade << depth) | shade) >> (2 * depth - 8)) }

test "tiles are stored row by row, with partial ones at the edges" {
  stored = four_tiles()
  texture = open(stored)
  expect texture.width == 5 and texture.height == 5
  expect texture.pixel(3, 3) == red and texture.pixel(4, 3) == green
  expect texture.pixel(3, 4) == blue and texture.pixel(4, 4) == white
}

test "a pixel is what the format says" (width: SideUpTo13, height: SideUpTo13, seed: u32) {
  stored = random_map(width, height, seed)
  texture = open(stored)
  for y in 0..height {
    for x in 0..width {
      expect texture.pixel(x, y) == plain_pixel(stored, width, x, y)
    }
  }
}

test "data that's cut short anywhere, or runs on, is refused" {
  stored = four_tiles()
  for size in 0..16 { expect open(stored[..size]) fails :short_header }
  for size in 16..stored.size { expect open(stored[..size]) fails :missing_tiles }
  for extra in 1..=8 {
    expect open(stored + List.filled(extra, u8(0))) fails :trailing_bytes
  }
}

test "a wrong magic word or version is refused" {
  at = each(0..8)
  var stored = four_tiles()
  stored[at] = 3
  if at < 7 {
    expect open(stored) fails :wrong_magic
  } else {
    expect open(stored) fails :unknown_version(3)
  }
}

test "a size that doesn't match the tiles is refused" {
  expect open(stored_map(0, 4, [])) fails :no_pixels
  expect open(stored_map(4, 0, [])) fails :no_pixels
  expect open(stored_map(5, 4, [0])) fails :missing_tiles
  expect open(stored_map(4, 4, [0, 0])) fails :trailing_bytes

  // These would overflow a count of bytes in 32 bits, and in 64.
  expect open(stored_map(1 << 18, 1 << 18, [])) fails :missing_tiles
  expect open(stored_map(0xffff_ffff, 0xffff_ffff, [])) fails :missing_tiles
}

test "where more than one thing is wrong, a refusal names the first" {
  zeros = List.filled(16, u8(0))
  (stored, words) = each(
    (copy zeros[..15], "the data is too short to hold a header"),
    (zeros, "the data isn't a tiletex map"),
    (model.header(7, 0, 0), "the map has version 7, not 1 or 2"),
    (stored_map(0, 4, [0]), "the map's width or height is 0"),
  )
  expect open(stored) fails refusal and "{refusal}" == words
}

test "a damaged width is only noticed if it asks for another number of tiles" {
  var stored = four_tiles()
  stored[8] = 7
  texture = open(stored)
  expect (texture.width, texture.height) == (7, 5)
  expect texture.pixel(6, 0) == green and texture.pixel(6, 4) == white

  stored[8] = 9
  expect open(stored) fails :missing_tiles
  stored[8] = 4
  expect open(stored) fails :trailing_bytes
}

test "a pixel read alone equals that pixel in a full decode, at every shape of edge" {
  width = each(1..=9)
  height = each(1..=9)
  stored = random_map(width, height, u32(10 * width + height))
  texture = open(stored)
  decoded = texture.decode()
  expect decoded == Image.filled_by(width, height, (x, y) => texture.pixel(x, y))
  expect decoded == Image.filled_by(width, height, (x, y) => plain_pixel(stored, width, x, y))
}

test "a full decode is what the format says, in strips and in the tiles that are left over" {
  (width, height) = (each(63, 64, 65, 68, 127, 128, 133), each(3, 4, 5, 8, 11))
  stored = random_map(width, height, u32(10 * width + height))
  texture = open(stored)
  decoded = texture.decode()
  expect decoded == Image.filled_by(width, height, (x, y) => texture.pixel(x, y))
  expect decoded == Image.filled_by(width, height, (x, y) => plain_pixel(stored, width, x, y))
}

test "a decoded image goes row by row" {
  stored = stored_map(2, 2, [0x0000_0c0f_001f_f800])
  expect open(stored).decode().pixels == [blue, blue, red, blue]
}

test "a sample at a pixel's centre is that pixel" (
  width: SideUpTo13,
  height: SideUpTo13,
  turns: i8,
  seed: u32,
) {
  stored = random_map(width, height, seed)
  texture = open(stored)
  decoded = texture.decode()
  for y in 0..height {
    for x in 0..width {
      u = F64(turns) + (F64(x) + 0.5) / F64(width)
      v = (F64(y) + 0.5) / F64(height)
      expect texture.nearest(u, v) == decoded.pixel(x, y)
      expect texture.bilinear(u, v) == decoded.pixel(x, y)
    }
  }
}

// Filters a decoded image in floats, at a point that's measured in pixels from the first centre.
fn plain_bilinear(decoded: Image, x: F64, y: F64) -> Colour {
  var sums = [0.0; 3]
  for row in [y.floor(), y.floor() + 1.0] {
    for column in [x.floor(), x.floor() + 1.0] {
      share = (1.0 - (x - column).abs()) * (1.0 - (y - row).abs())
      wrapped = column.to_int_clamped().floor_mod(decoded.width)
      colour = decoded.pixel(wrapped, row.to_int_clamped(0, decoded.height - 1))
      for i, value in [colour.red, colour.green, colour.blue] { sums[i] += share * F64(value) }
    }
  }

  channels = sums.map(sum => u8(sum.round().to_int_clamped()))
  Colour(channels[0], channels[1], channels[2])
}

// The points are whole 256ths of a pixel, where the floats are exact, on the map and all around it.
test "bilinear agrees with filtering a full decode" (
  width: SideUpTo13,
  height: SideUpTo13,
  seed: u32,
) {
  stored = random_map(width, height, seed)
  texture = open(stored)
  decoded = texture.decode()
  var rng = random.new(seed)
  for _ in 0..100 {
    x = F64(rng.below(768 * width)) / 256.0 - F64(width)
    y = F64(rng.below(256 * (height + 4))) / 256.0 - 2.0
    sampled = texture.bilinear((x + 0.5) / F64(width), (y + 0.5) / F64(height))
    expect sampled == plain_bilinear(decoded, x, y)
  }
}

test "nearest and bilinear are the same as their plain versions, at any point" (
  width: SideUpTo13,
  height: SideUpTo13,
  u: F64,
  v: F64,
  seed: u32,
) {
  stored = random_map(width, height, seed)
  texture = open(stored)
  if u.is_finite() and v.is_finite() {
    expect texture.nearest(u, v) == texture.nearest_anywhere(u, v)
    expect texture.bilinear(u, v) == texture.bilinear_anywhere(u, v)
  }

  var rng = random.new(seed)
  for _ in 0..100 {
    (x, y) = (F64(rng.below(3 << 30)) / F64(1 << 30) - 1.0, F64(rng.below(1 << 30)) / F64(1 << 30))
    expect texture.nearest(x, y) == texture.nearest_anywhere(x, y)
    expect texture.bilinear(x, y) == texture.bilinear_anywhere(x, y)
  }
}

test "the seam mixes the map's two edges, and not a partial tile's unused pixels" {
  // The second tile has one pixel in the map, which is blue. Its unused ones are white.
  stored = stored_map(5, 1, [0xf800, 0xffff_fffc_ffff_001f])
  expect open(stored).bilinear(each(0.0, 1.0), each(0.0, 0.5, 1.0)) == Colour(128, 0, 128)
}

// The proofs stop at 10^15 turns. From 2^52, every float is a whole number of them.
test "a point is the same after any number of turns" {
  stored = random_map(each(1, 7, 13), 5, 1)
  texture = open(stored)
  (turns, rest) = each((2e15, 0.25), (2e15, 0.75), (4e15, 0.5), (1e19, 0.0), (F64.max_value(), 0.0))
  u = each(turns, -turns) + rest
  expect texture.nearest(u, 0.4) == texture.nearest(rest, 0.4)
  expect texture.bilinear(u, 0.4) == texture.bilinear(rest, 0.4)
}

test "a pixel outside the map panics, even if a partial tile has a slot for it" {
  (x, y) = each((5, 0), (0, 5), (-1, 4), (4, -1))
  stored = four_tiles()
  sim.allow_panics(1)
  expect tasks.isolated(() => open(stored).pixel(x, y)) fails tasks.StopReport { .. }
}

test "a point that isn't finite panics" {
  bad = each(F64.infinity(), -F64.infinity(), 0.0 / 0.0)
  (u, v) = each((bad, 0.5), (0.5, bad))
  stored = four_tiles()
  sim.allow_panics(2)
  expect tasks.isolated(() => open(stored).nearest(u, v)) fails tasks.StopReport { .. }
  expect tasks.isolated(() => open(stored).bilinear(u, v)) fails tasks.StopReport { .. }
}

test "a map of one colour is that colour at every point" (u: F64, v: F64) {
  if not (u.is_finite() and v.is_finite()) { return }
  stored = stored_map(3, 2, [0xffff])
  texture = open(stored)
  expect texture.nearest(u, v) == white and texture.bilinear(u, v) == white
}

fn round_trip(source: Image) -> Image {
  stored = encode(source)
  open(stored).decode()
}

test "an encoded map, worked by hand" {
  source = Image { width: 5, height: 1, pixels: [blue, red, Colour(85, 0, 170), blue, green] }
  expect encode(source) == stored_map(5, 1, [0x0000_001c_f800_001f, 0x07e0_07e0])
}

test "an image of two colours that endpoints can hold comes back exactly" (
  width: SideUpTo13,
  height: SideUpTo13,
  endpoints: tile.Endpoints,
  seed: u32,
) {
  var rng = random.new(seed)
  source = Image.filled_by(width, height, (_, _) => endpoints.colour(3 * rng.below(2)))
  expect round_trip(source) == source
}

test "a tile is encoded from its own pixels alone" (
  width: SideUpTo13,
  height: SideUpTo13,
  seed: u32,
) {
  source = random_image(width, height, seed)
  var words = List<u64>()
  for top in 0..height by 4 {
    for left in 0..width by 4 {
      alone = encode_by(
        min(4, width - left),
        min(4, height - top),
        (x, y) => source.pixel(left + x, top + y),
      )
      words.push(alone.load_le64(16))
    }
  }

  expect encode(source) == stored_map(width, height, words)
}

// Fits each tile by itself, with no strips.
fn plain_encode(source: Image) -> List<u8> {
  var words = List<u64>()
  for top in 0..source.height by 4 {
    for left in 0..source.width by 4 {
      (columns, rows) = (min(4, source.width - left), min(4, source.height - top))
      words.push(fit_tile(Block(columns, rows, (x, y) => source.pixel(left + x, top + y))).word())
    }
  }

  stored_map(source.width, source.height, words)
}

test "strips are stored where their tiles belong, beside the tiles that are left over" {
  source = random_image(each(63, 64, 65, 68, 127, 128, 133), each(3, 4, 5, 8, 11), 1)
  expect encode(source) == plain_encode(source)
}

test "encoding a map whose size is out of range panics" {
  (width, height) = each((0, 4), (4, 1 << 32))
  sim.allow_panics(1)
  expect tasks.isolated(() => encode_by(width, height, (_, _) => red)) fails tasks.StopReport { .. }
}

fn encode_2_by_2(pixel_count: Size) -> List<u8> {
  encode(Image { width: 2, height: 2, pixels: List.filled(pixel_count, red) })
}

test "an image with too few pixels or too many panics" {
  expect encode_2_by_2(4).size == 24

  pixel_count = each(3, 5)
  sim.allow_panics(1)
  expect tasks.isolated(() => encode_2_by_2(pixel_count)) fails tasks.StopReport { .. }
}
