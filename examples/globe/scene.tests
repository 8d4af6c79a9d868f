import tiletex { Colour }

// The map's western half is red, and its eastern half is blue.
fn two_halves() -> List<u8> {
  tiletex.encode_by(16, 8, (x, _) => if x < 8 { Colour(255, 0, 0) } else { Colour(0, 0, 255) })
}

test "the globe turns to the east, and is back where it began after a whole turn" {
  stored = two_halves()
  map = tiletex.open(stored)
  early = render(map, 16, 0.25)
  late = render(map, 16, 0.75)
  expect early.pixel(8, 7).blue > 200 and early.pixel(8, 7).red < 50
  expect late.pixel(8, 7).red > 200 and late.pixel(8, 7).blue < 50
  expect render(map, 16, 1.25) == early
}
