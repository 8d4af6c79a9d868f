test expand {
  0, 5  => 0
  16, 5 => 0b10000_100
  31, 5 => 255
  0, 6  => 0
  32, 6 => 0b100000_10
  63, 6 => 255
}

test blend {
  10, 20, 0 => 10
  10, 20, 1 => 13
  10, 20, 2 => 17
  10, 20, 3 => 20
  255, 0, 1 => 170
}

test "a tile from red to blue, worked by hand" {
  tile = Tile.from_word(0x8000_00e4_001f_f800)
  expect tile.endpoints
    == Endpoints { start: pack_endpoint(31, 0, 0), end: pack_endpoint(0, 0, 31) }

  palette = [Colour(255, 0, 0), Colour(170, 0, 85), Colour(85, 0, 170), Colour(0, 0, 255)]
  expect tile.endpoints.palette() == palette
  for slot in 0..4 { expect tile.colour(slot) == palette[slot] }
  expect tile.colour(14) == palette[0] and tile.colour(15) == palette[2]
}

test "every word is a tile" (word: u64) { expect Tile.from_word(word).word() == word }
