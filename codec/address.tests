test column_at {
  0.0, 10     => 0
  0.99, 10    => 9
  1.0, 10     => 0
  -0.05, 10   => 9
  -1e-300, 10 => 9
  7.25, 10    => 2
  1e300, 10   => 0
}

test row_at {
  -1e300, 10 => 0
  0.0, 10    => 0
  0.25, 10   => 2
  1.0, 10    => 9
  1e308, 10  => 9
}

test "the seam lies halfway between the last column and the first" {
  u = each(0.0, 1.0, -3.0, -1e-300)
  width = each(1, 10, 0xffff_ffff)
  expect columns_around(u, width) == Neighbours { first: width - 1, second: 0, weight: 128 }
}

test "at a pole and beyond it, there's only that pole's row" {
  beyond = each(0.0, 0.3, 1e308)
  expect rows_around(-beyond, 10) is Neighbours { first: 0, second: 0, .. }
  expect rows_around(1.0 + beyond, 10) is Neighbours { first: 9, second: 9, .. }
}

test "the quick conversion agrees with the plain one, until it stops" {
  side = each(1, 7, quick_limit - 1, quick_limit, quick_limit + 1, 0xffff_ffff)
  pixels = F64(each(0, side, quick_limit)) + each(-1e300, -1.5, -1.0, -0.5, 0.0, 0.5, 1.0, 1e300)
  position = pixels / F64(side)
  is_quick = position * F64(side) < F64(min(side, quick_limit))
  expect quick_pixel(position, side) == (if is_quick { row_at(position, side) } else { none })
}

test "a ruler agrees with the plain code, or leaves the point to it" {
  side = each(1, 2, 10, (1 << 22) - 1, 1 << 22, (1 << 22) + 1, 0xffff_ffff)
  steps = full_weight * each(0, 1, side, 1 << 22) + each(-129, -128, -127, -1, 0, 127, 128)
  position = (F64(steps) + each(-0.5, 0.0)) / F64(side * full_weight)
  plain = centres_around(position, side)
  if Ruler(side).offset(position) is some(offset) {
    expect offset == plain.first * full_weight + plain.weight
    expect 0 <= plain.first and plain.second < side
  } else {
    expect plain.first < 0 or plain.second >= min(side, 1 << 22)
  }
}
