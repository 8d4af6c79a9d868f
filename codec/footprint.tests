import math { pi }
import random

const longest = 0xffff_ffff

// Measures in whole numbers for as long as it can, from the rule in README.md alone. Each u and v
// is a count of 2^-52ths.
fn plain_step(from: (Int, Int), to: (Int, Int), width: Side, height: Side) -> F64 {
  one = 1 << 52
  east = (to.0 - from.0).floor_mod(one)
  (from_v, to_v) = (from.1.clamp(0, one), to.1.clamp(0, one))
  sine = (pi * F64(min(from_v, one - from_v)).ldexp(-52)).sin()
  across = F64(min(east, one - east)) * F64(width) * sine
  across.hypot(F64(to_v - from_v) * F64(height)).ldexp(-52)
}

fn point_of(counts: (Int, Int)) -> Point {
  Point(F64(counts.0).ldexp(-52), F64(counts.1).ldexp(-52))
}

// As often tiny as large, and at most a half either way.
fn any_offset(edit rng: random.Rng) -> Int { (rng.below(1 << 52) - (1 << 51)) >> rng.below(53) }

fn is_close(found: F64, exact: F64) -> Bool { (found - exact).abs() <= 1e-6 * max(exact, 1.0) }

test "a footprint is right to one part in a million" (width: Side, height: Side, seed: u32) {
  var rng = random.new(seed)
  for _ in 0..100 {
    // These gather at the seam, the far meridian, the poles and the equator.
    point = (
      (rng.below(5) - 2) * (1 << 51) + any_offset(edit rng),
      rng.below(3) * (1 << 51) + any_offset(edit rng),
    )
    a = (point.0 + 2 * any_offset(edit rng), point.1 + any_offset(edit rng))
    b = (point.0 + any_offset(edit rng), point.1)
    for (across, down) in [(Int(width), Int(height)), (longest, longest), (longest, 1)] {
      exact = max(plain_step(point, a, across, down), plain_step(point, b, across, down))
      expect is_close(footprint_at(point_of(point), point_of(a), point_of(b), across, down), exact)
    }
  }
}

test "a step across the seam is short, on any turn" {
  (west, east) = (each(-7.0, 0.0, 1.0, 1e9) - 1.0 / 64.0, each(-3.0, 0.0, 1.0, 1e12) + 1.0 / 32.0)
  (a, b) = (Point(west, 0.5), Point(east, 0.5))
  expect is_close(footprint_at(a, b, a, 64, 32), 3.0)
  expect is_close(footprint_at(b, b, a, 64, 32), 3.0)
}

test "a step of up to half a turn is the plain difference, and a longer one goes the other way" {
  (u, exact) = each((0.625, 24.0), (0.75, 32.0), (-0.25, 32.0), (0.875, 24.0), (1.25, 0.0))
  point = Point(0.25, 0.5)
  expect is_close(footprint_at(point, Point(u, 0.5), point, 64, 32), exact)
}

test "a huge u is a whole number of turns, and doesn't swallow the other" {
  far = Point(each(1e16, -1e300, F64.max_value(), -F64.max_value()), 0.5)
  expect is_close(footprint_at(far, Point(0.125, 0.5), far, 64, 32), 8.0)
  expect is_close(footprint_at(Point(0.125, 0.5), far, far, 64, 32), 8.0)
  expect footprint_at(far, Point(-far.u, 0.5), far, 64, 32) == 0.0
}

test "at a pole and beyond it, half a turn of the widest map is no step" {
  v = each(-F64.max_value(), -0.0, 5e-324, 1.0, F64.max_value())
  expect is_close(footprint_at(Point(0.0, v), Point(0.5, v), Point(0.0, v), longest, longest), 0.0)
}

// Taking a fraction rounds a u that's just west of the seam, which matters most on the widest map.
test "a tiny step at the seam is right to a millionth of a pixel" (seed: u32) {
  var rng = random.new(seed)
  for _ in 0..100 {
    (from, to) = (F64(any_offset(edit rng)).ldexp(-83), F64(any_offset(edit rng)).ldexp(-83))
    point = Point(from, 0.5)
    exact = (to - from).abs() * F64(longest)
    expect is_close(footprint_at(point, Point(to, 0.5), point, longest, 1), exact)
  }
}

test "the sine is right to one part in 10^8, in both hemispheres" {
  scale = each(0, -30)
  for step in 0..=4096 {
    v = (F64(step) / 8192.0).ldexp(scale)
    exact = (pi * v).sin()
    for found in [sine_of_pi_times(v), sine_of_pi_times(1.0 - v)] {
      expect (found - exact).abs() <= 1e-8 * exact
    }
  }
}

expect [0.0, 0.5, 1.0].map(sine_of_pi_times) == [0.0, 1.0, 0.0]
