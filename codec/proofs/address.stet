// Exactly which columns and rows a point mixes, unless it's halfway between two 256ths of a pixel.

part of address

// Nearer to a half than this, the floats' own rounding may send a point either way.
pub spec fn rounds_to(exact: F64, chosen: F64) -> Bool { (exact - chosen).abs() <= 0.48 }

pub proof fn columns_are_around(u: F64, width: Side, across: Int) {
  require u.abs() <= most_turns, 0 <= across + 128 <= 256 * width
  require rounds_to((u - u.floor()) * F64(256 * width), F64(across + 128))

  spec columns = columns_around(u, width)
  claim columns.first == across.floor_div(256).floor_mod(width)
  claim columns.second == (across.floor_div(256) + 1).floor_mod(width)
  claim columns.weight == across.floor_mod(256)

  rounds_one_way(fraction(u), width, across)
}

pub proof fn rows_are_around(v: F64, height: Side, down: Int) {
  require v.is_finite(), 0 <= down + 128 <= 256 * height
  require if 0.0 < v < 1.0 {
    rounds_to(v * F64(256 * height), F64(down + 128))
  } else {
    down + 128 == if v <= 0.0 { 0 } else { 256 * height }
  }

  spec rows = rows_around(v, height)
  claim rows.first == down.floor_div(256).clamp(0, height - 1)
  claim rows.second == (down.floor_div(256) + 1).clamp(0, height - 1)
  claim rows.weight == down.floor_mod(256)

  if 0.0 < v < 1.0 { rounds_one_way(v, height, down) }
  prove offset_of(centres_around(v, height)) == down
}

spec fn offset_of(centres: Neighbours) -> Int { 256 * centres.first + centres.weight }

proof fn rounds_one_way(position: F64, side: Side, offset: Int) {
  require -1e-15 <= position <= 1.0 + 1e-15, 0 <= offset + 128 <= 256 * side
  require rounds_to(position * F64(256 * side), F64(offset + 128))
  claim offset_of(centres_around(position, side)) == offset
}
