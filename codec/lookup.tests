import ./tile { Endpoints, pack_endpoint }

// The channels don't carry into each other, so this covers every pair of endpoints.
test "every pair of levels blends as the plain code does, at every index" {
  index = each(0..4)
  for a in 0..64 {
    for b in 0..64 {
      endpoints = Endpoints {
        start: pack_endpoint(a / 2, a, b % 32),
        end: pack_endpoint(b / 2, b, a % 32),
      }

      slot = (a + b) % 16
      stored = Tile { endpoints, indices: u32(index << (2 * slot)) }.word().le_bytes()
      expect stored_colour(stored, slot) == endpoints.colour(index)
    }
  }
}
