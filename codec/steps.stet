// Finds a screen pixel's footprint from where it and two of its neighbours land on the map.

import ./address { fraction }
import ./image { Side }

pub data Point { u: F64, v: F64 }

pub fn Point.new(u: F64, v: F64) -> Point { Point { u, v } }

pub inline fn Point.is_finite(self) -> Bool { @u.is_finite() and @v.is_finite() }

// The length of the longer step from a point to a neighbour, in pixels of a map of this size.
pub inline fn footprint_at(point: Point, a: Point, b: Point, width: Side, height: Side) -> F64 {
  require point.is_finite(), a.is_finite(), b.is_finite()

  // Columns crowd together towards the poles, so a turn there is shorter than at the equator.
  turn_length = F64(width) * sine_of_pi_times(on_map(point.v))
  max(squared_step(point, a, turn_length, height), squared_step(point, b, turn_length, height))
    .sqrt()
}

inline fn squared_step(from: Point, to: Point, turn_length: F64, height: Side) -> F64 {
  across = turns_apart(from.u, to.u) * turn_length
  down = (on_map(to.v) - on_map(from.v)) * F64(height)
  across * across + down * down
}

// Goes the short way round, or a step across the seam would be almost a whole turn, and blur it.
// Whole turns are dropped before subtracting, which could otherwise overflow or lose the rest.
inline fn turns_apart(from: F64, to: F64) -> F64 {
  one_way = (within_turn(to) - within_turn(from)).abs()
  min(one_way, 1.0 - one_way)
}

// Every float from here up is a whole number, and the prover can't follow `floor` any further.
const whole_floats = F64(1 << 52)

inline fn within_turn(u: F64) -> F64 {
  if u.abs() < whole_floats { fraction(u) } else { 0.0 }
}

inline fn on_map(v: F64) -> F64 { v.clamp(0.0, 1.0) }

// sin(πv), to one part in 10^8. It's quicker than `sin`, and the prover can follow it. With
// x = 2v - 1, it's 1 - x² times the Taylor series of cos(πx / 2) / (1 - x²), which makes it exact
// at the poles and the equator.
inline fn sine_of_pi_times(v: F64) -> F64 {
  x = 2.0 * v - 1.0
  s = x * x
  tail = -8.945229985e-4 + s * (2.473727636e-5 - s * 4.647660084e-7)
  4.0 * v * (1.0 - v) * (1.0 + s * (-0.2337005501 + s * (0.01996895776 + s * tail)))
}
