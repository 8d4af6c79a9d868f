test "a planet has both land and sea" {
  seed = u16(each(0, 1, 2, 65_535))
  var land_points = 0
  for i in 0..200 {
    point = vec3(random(3 * i) - 0.5, random(3 * i + 1) - 0.5, random(3 * i + 2) - 0.5)
    land_points += Int(elevation(seed, point.normalize_or_zero()) > 0)
  }

  expect 20 < land_points < 160
}

test "the map's left and right edges meet" {
  v = F64(each(0..=10)) / 10.0
  expect colour_at(1, 0.0, v) == colour_at(1, 1.0, v)
}

test "a colour survives being turned into light" (colour: Colour) {
  expect to_colour(to_light(colour)) == colour
}

test "another seed gives another planet" {
  seed = u16(each(0, 2, 7, 257, 65_535))
  expect List
      .filled_by(20, i => F64(i) / 20.0)
      .count(u => colour_at(seed, u, 0.45) != colour_at(1, u, 0.45))
    > 15
}
