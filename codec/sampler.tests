import ./tile { Endpoints, Tile, pack_endpoint }

test "every pair of levels blends as the plain code does, at every index" {
  index = each(0..4)
  for a in 0..64 {
    for b in 0..64 {
      start = pack_endpoint(a / 2, a, b % 32)
      end = pack_endpoint(b / 2, b, a % 32)
      tile = Tile { endpoints: Endpoints { start, end }, indices: u32(index * 0x5555_5555) }
      expect mix_tiles([tile.word(); 4], a % 16, 4 * a, 4 * b + 3) == tile.endpoints.colour(index)
    }
  }
}

test "four tiles mix as their pixels do" (
  words: [u64; 4],
  slot: Slot,
  across: Weight,
  down: Weight,
) {
  (x, y) = (slot % 4, slot / 4)
  corners = [
    Tile.from_word(words[0]).colour(slot),
    Tile.from_word(words[1]).colour(4 * y + (x + 1) % 4),
    Tile.from_word(words[2]).colour((slot + 4) % 16),
    Tile.from_word(words[3]).colour((y + 1) % 4 * 4 + (x + 1) % 4),
  ]

  expect mix_tiles(words, slot, across, down) == mix_colours(corners, across, down)
}
