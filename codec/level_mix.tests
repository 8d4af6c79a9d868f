test "a share goes up at exactly half a 256th, on every level" {
  level = each(0..31)
  for share in 0..256 {
    half = F64(1 << level) * (1.0 + (F64(share) + 0.5) / 256.0)
    expect detail_at(half.nextafter(0.0), 32) == Detail { level, next_share: share }
    expect detail_at(half, 32) == Detail { level, next_share: share + 1 }
  }
}

test "a footprint from 0 to 1 is level 0 alone" {
  expect detail_at(each(-0.0, 0.0, 5e-324, 0.75, 1.0), each(1, 2, 32))
    == Detail { level: 0, next_share: 0 }
}

test "a power of two is its level alone, and so is anything beyond the last level's" {
  level = each(0..32)
  alone = Detail { level, next_share: 0 }
  expect detail_at(F64(1 << level), 32) == alone
  for scale in [1.0, 1.5, 2.0, 1e19, F64.max_value(), F64.infinity()] {
    expect detail_at(F64(1 << level) * scale, level + 1) == alone
  }
}
