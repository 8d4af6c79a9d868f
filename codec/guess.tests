test "two colours of the same brightness are told apart" {
  pixels =
    Block(4, 4, (across, _) => if across < 2 { Colour(255, 0, 0) } else { Colour(0, 255, 0) })
  expect first_guess(pixels) == Endpoints { start: 0x07e0, end: 0xf800 }
}

test "the black slots outside the image aren't taken for endpoints" {
  pixels = Block(2, 1, (across, _) => Colour(255, 255, u8(255 * across)))
  expect first_guess(pixels) == Endpoints { start: 0xffe0, end: 0xffff }
}

test "a colour that an endpoint can hold is kept exactly" {
  for endpoint in 0..=0xffff {
    expect to_endpoint(Endpoints { start: u16(endpoint), end: 0 }.colour(0)) == endpoint
  }
}
