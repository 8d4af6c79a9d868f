// Finds a screen pixel's footprint from where it and two of its neighbours land on the map.

import ./address { fraction }
import ./image { Side }

pub data Point { u: F64, v: F64 }

// It's inline so that a caller's proof can tell that finite numbers make a finite point.
pub inline fn Point.new(u: F64, v: F64) -> Point { Point { u, v } }

pub inline fn Point.is_finite(self) -> Bool { @u.is_finite() and @v.is_finite() }

// The length of the longer step from a point to a neighbour, in pixels of a map of this size.
pub inline fn footprint_at(point: Point, a: Point, b: Point, width: Side, height: Side) -> F64 {
  require point.is_finite(), a.is_finite(), b.is_finite()
  claim result >= 0.0 and result.is_finite()

  // Columns crowd together towards the poles, so a turn there is shorter than at the equator.
  turn_length = F64(width) * sine_of_pi_times(on_map(point.v))
  max(squared_step(point, a, turn_length, height), squared_step(point, b, turn_length, height))
    .sqrt()
}

inline fn squared_step(from: Point, to: Point, turn_length: F64, height: Side) -> F64 {
  across = turns_apart(from.u, to.u) * turn_length
  down = (on_map(to.v) - on_map(from.v)) * F64(height)
  across * across + down * down
}

// Goes the short way round, or a step across the seam would be almost a whole turn, and blur it.
// Whole turns are dropped before subtracting, which could otherwise overflow or lose the rest.
inline fn turns_apart(from: F64, to: F64) -> F64 {
  claim result.abs() <= 4.0

  one_way = (within_turn(to) - within_turn(from)).abs()
  min(one_way, 1.0 - one_way)
}

// Every float from here up is a whole number, and the prover can't follow `floor` any further.
const whole_floats = F64(1 << 52)

inline fn within_turn(u: F64) -> F64 {
  if u.abs() < whole_floats { fraction(u) } else { 0.0 }
}

inline fn on_map(v: F64) -> F64 { v.clamp(0.0, 1.0) }

// sin(πv), to one part in 10^8. It's quicker than `sin`, and the prover can follow it. With
// x = 2v - 1, it's 1 - x² times the Taylor series of cos(πx / 2) / (1 - x²), which makes it exact
// at the poles and the equator.
inline fn sine_of_pi_times(v: F64) -> F64 {
  claim if 0.0 <= v <= 1.0 { -1e-9 <= result <= 1.000_001 }

  x = 2.0 * v - 1.0
  s = x * x
  tail = -8.945229985e-4 + s * (2.473727636e-5 - s * 4.647660084e-7)
  4.0 * v * (1.0 - v) * (1.0 + s * (-0.2337005501 + s * (0.01996895776 + s * tail)))
}

// A map that's drawn small doesn't flicker: a footprint covers the rows down to each neighbour.
pub proof fn footprint_spans_its_rows(point: Point, a: Point, b: Point, width: Side, height: Side) {
  require point.is_finite(), a.is_finite(), b.is_finite()

  spec down = (a.v.clamp(0.0, 1.0) - point.v.clamp(0.0, 1.0)) * F64(height)
  claim footprint_at(point, a, b, width, height) >= down.abs() * 0.999_999 - 1e-6

  turn_length = F64(width) * sine_of_pi_times(on_map(point.v))
  across = turns_apart(point.u, a.u) * turn_length
  length_covers_part(across, down, squared_step(point, b, turn_length, height))
}

proof fn length_covers_part(across: F64, down: F64, other: F64) {
  require across.abs() <= 1e12, down.abs() <= 1e12, 0.0 <= other <= 1e25
  claim max(across * across + down * down, other).sqrt() >= down.abs() * 0.999_999 - 1e-6
}

pub proof fn staying_put_is_under_a_pixel(point: Point, width: Side, height: Side) {
  require point.is_finite()
  claim footprint_at(point, point, point, width, height) <= 0.5
}

// The seam doesn't blur: a step along a row is never longer than the way there over the seam.
pub proof fn seam_adds_no_length(from: Point, to: Point, width: Side, height: Side) {
  require 0.0 <= from.u < 1.0, 0.0 <= to.u < 1.0, from.v.is_finite(), to.v == from.v

  spec turns = 1.0 - (to.u - from.u).abs()
  claim footprint_at(from, to, from, width, height) <= turns * F64(width) * 1.000_01 + 0.001

  (apart, still) = (turns_apart(from.u, to.u), turns_apart(from.u, from.u))
  down = (on_map(to.v) - on_map(from.v)) * F64(height)
  prove down == 0.0
  length_is_short(apart, still, down, turns, F64(width), sine_of_pi_times(on_map(from.v)))
}

// The zeros are passed in so that the claim has the very shape of `footprint_at`.
proof fn length_is_short(apart: F64, still: F64, down: F64, turns: F64, width: F64, sine: F64) {
  require 0.0 <= turns <= 2.0, -4.0 <= apart <= 4.0, apart.abs() <= turns + 1e-14
  require 1.0 <= width <= 5e9, -1e-9 <= sine <= 1.000_001, still == 0.0, down == 0.0

  spec across = apart * (width * sine)
  spec other = still * (width * sine)
  spec longer = max(across * across + down * down, other * other + down * down)
  claim longer.sqrt() <= turns * width * 1.000_01 + 0.001
}
