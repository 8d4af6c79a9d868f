import ../test/support/blocks { endpoint_pairs }

test "four pixels that are alike mix to their own blend, for every pair of endpoints and index" {
  index = each(0..4)
  for (a, b, endpoints) in endpoint_pairs() {
    word = Tile { endpoints, indices: u32(index * 0x5555_5555) }.word()
    expect mix_tiles([word; 4], a % 16, 4 * a, 4 * b + 3) == endpoints.colour(index)
  }
}

test "four tiles mix as their pixels do" (
  words: [u64; 4],
  slot: Slot,
  across: Weight,
  down: Weight,
) {
  (x, y) = (slot % 4, slot / 4)
  corners = [
    Tile.from_word(words[0]).colour(slot),
    Tile.from_word(words[1]).colour(4 * y + (x + 1) % 4),
    Tile.from_word(words[2]).colour((slot + 4) % 16),
    Tile.from_word(words[3]).colour((y + 1) % 4 * 4 + (x + 1) % 4),
  ]

  expect mix_tiles(words, slot, across, down) == mix_colours(corners, across, down)
}
