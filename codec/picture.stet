// A level's whole uncompressed image, which proofs describe and the encoder never holds.

import ./image { Colour, Side, black, max_pixels }

pub spec data Picture { width: Side, height: Side, rows: List<List<Colour>> }
  where width * height <= max_pixels

pub spec fn Picture.at(self, x: Int, y: Int) -> Colour {
  opaque

  if 0 <= y < @rows.size and 0 <= x < @rows[y].size { @rows[y][x] } else { black }
}

pub spec fn picture_of(
  width: Side,
  height: Side,
  colour_at: pure fn(Int, Int) -> Colour,
) -> Picture {
  opaque

  require width * height <= max_pixels
  claim result.width == width and result.height == height
  claim every y in 0..height {
    every x in 0..width { result.at(x, y) == colour_at(x, y) }
  }

  rows = range_list(0, height).map(y => range_list(0, width).map(x => colour_at(x, y)))
  Picture { width, height, rows }
}
