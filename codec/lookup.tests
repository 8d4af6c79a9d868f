import ../test/support/blocks { endpoint_pairs }

test "the lookup gives the plain blend, for every pair of endpoints and every index" {
  index = each(0..4)
  for (a, b, endpoints) in endpoint_pairs() {
    slot = (a + b) % 16
    stored = Tile { endpoints, indices: u32(index << (2 * slot)) }.word().le_bytes()
    expect look_up_colour(stored, slot) == endpoints.colour(index)
  }
}
