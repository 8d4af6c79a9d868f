import ./tile { pack_endpoint }

test "every pair of levels blends as the plain code does, at every index" {
  index = each(0..4)
  for a in 0..64 {
    for b in 0..64 {
      start = pack_endpoint(a / 2, a, b % 32)
      end = pack_endpoint(b / 2, b, a % 32)
      texel = Texel { endpoints: Endpoints { start, end }, index }
      expect mix([texel; 4], 4 * a, 4 * b + 3) == texel.endpoints.colour(index)
    }
  }
}
