import random
import sim
import tasks
import tiletex { Colour, open }
import ../support/helpers { SideUpTo40, grey, random_levels, random_map }
import ../support/model { header, joined }

// A map of 4 by 4 pixels, whose levels are black, white and black.
fn black_white_black() -> List<u8> {
  header(2, 4, 4) + List.filled_by(24, at => if at / 8 == 1 { u8(255) } else { 0 })
}

// Mixes the levels' colours in floats, from the rules in README.md and NOTES.md alone.
fn plain_mix(colours: [Colour], footprint: F64) -> Colour {
  var level = 0, rest = max(footprint, 1.0)
  while rest >= 2.0 and level < colours.size - 1 { (level, rest) = (level + 1, rest / 2.0) }
  if level == colours.size - 1 { return colours[level] }

  weight = ((rest - 1.0) * 256.0).round() / 256.0
  (a, b) = (colours[level], colours[level + 1])
  channels = [(a.red, b.red), (a.green, b.green), (a.blue, b.blue)].map(((larger, smaller)) => {
    u8((F64(larger) * (1.0 - weight) + F64(smaller) * weight).round().to_int_clamped())
  })

  Colour(channels[0], channels[1], channels[2])
}

test "a footprint mixes two levels, worked by hand" {
  (u, v) = (each(-0.3, 0.0, 0.5), each(-1.0, 0.4, 1.0))
  stored = black_white_black()
  map = open(stored)
  footprints = [0.0, 1.0, 1.0 + 1.0 / 512.0, 1.25, 1.5, 2.0, 3.0, 3.5, 4.0, F64.infinity()]
  expect footprints.map(footprint => map.trilinear(u, v, footprint))
    == [u8(0), 0, 1, 64, 128, 255, 128, 64, 0, 0].map(grey)

  level = map.level(1)
  expect (level.width, level.height, level.level_count) == (2, 2, 2)
  expect [1.0, 1.5, 2.0].map(footprint => level.trilinear(u, v, footprint))
    == [u8(255), 128, 0].map(grey)
}

test "trilinear mixes the samples of its levels, each opened alone" (
  width: SideUpTo40,
  height: SideUpTo40,
  seed: u32,
) {
  alone = random_levels(width, height, seed)
  stored = joined(alone)
  map = open(stored)
  var rng = random.new(seed)
  for _ in 0..20 {
    (u, v) = (3.0 * rng.float() - 1.0, 1.2 * rng.float() - 0.1)
    footprint = (8.0 * rng.float() - 1.0).exp2()
    colours = alone.map(level => open(level).bilinear(u, v))
    expect map.trilinear(u, v, footprint) == plain_mix(colours, footprint)
    for level, colour in colours { expect map.trilinear(u, v, F64(1 << level)) == colour }
  }
}

test "without levels, every footprint gives the bilinear sample" (footprint: F64, seed: u32) {
  if footprint.is_nan() { return }
  stored = random_map(5, 7, seed)
  map = open(stored)
  expect map.trilinear(0.35, 0.6, footprint.abs()) == map.bilinear(0.35, 0.6)
}

test "a footprint that's below 0 or NaN panics, and so does a point that isn't finite" {
  (u, v, footprint) = each(
    (0.5, 0.5, -1.0),
    (0.5, 0.5, -5e-324),
    (0.5, 0.5, -F64.infinity()),
    (0.5, 0.5, F64.nan()),
    (F64.infinity(), 0.5, 1.0),
    (0.5, F64.nan(), 1.0),
  )
  stored = black_white_black()
  sim.allow_panics(1)
  expect tasks.isolated(() => open(stored).trilinear(u, v, footprint)) fails tasks.StopReport { .. }
}
