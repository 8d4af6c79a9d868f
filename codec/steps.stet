// Finds a screen pixel's footprint from where it and two of its neighbours land on the map.

import math { pi }
import ./image { Side }

pub data Point { u: F64, v: F64 }

pub fn Point.new(u: F64, v: F64) -> Point { Point { u, v } }

pub inline fn Point.is_finite(self) -> Bool { @u.is_finite() and @v.is_finite() }

// The length of the longer step from a point to a neighbour, in pixels of a map of this size.
pub inline fn footprint_at(point: Point, a: Point, b: Point, width: Side, height: Side) -> F64 {
  require point.is_finite(), a.is_finite(), b.is_finite()

  // Columns crowd together towards the poles, so a turn there is shorter than at the equator.
  turn_length = F64(width) * (pi * on_map(point.v)).sin()
  max(squared_step(point, a, turn_length, height), squared_step(point, b, turn_length, height))
    .sqrt()
}

inline fn squared_step(from: Point, to: Point, turn_length: F64, height: Side) -> F64 {
  across = turns_apart(from.u, to.u) * turn_length
  down = (on_map(to.v) - on_map(from.v)) * F64(height)
  across * across + down * down
}

// Goes the short way round, or a step across the seam would be almost a whole turn, and blur it.
// Whole turns are dropped before subtracting too, which could otherwise overflow or lose the rest.
inline fn turns_apart(from: F64, to: F64) -> F64 {
  without_turns(without_turns(to) - without_turns(from))
}

// From -0.5 to 0.5. Unlike a fraction from 0 to 1, it's exact just west of the seam.
inline fn without_turns(u: F64) -> F64 { u - u.round_half_even() }

inline fn on_map(v: F64) -> F64 { v.clamp(0.0, 1.0) }
