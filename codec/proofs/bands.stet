// Why the bands leave every level's tiles in their place.

part of bands

// Whether a band's pixels are its rows of a picture.
spec fn Band.holds(self, whole: Picture) -> Bool {
  opaque

  claim if result { whole.width == @width and whole.height == @height }

  whole.width == @width and whole.height == @height and every y in @top..@bottom {
    every x in 0..@width { @pixels[(y - @top) * @width + x] == whole.at(x, y) }
  }
}

// Whether a band holds a picture's rows, and has stored the tiles that it has finished.
spec fn Band.is_right(self, whole: Picture, tiles: [u8]) -> Bool {
  opaque

  @holds(whole)
    and @end() <= tiles.size
    and whole.is_encoded(tiles[@start..@end()], @finished_rows() * tiles_along(@width))
}

spec fn are_right(bands: [Band], source: Picture, tiles: [u8]) -> Bool {
  opaque

  every k in 0..bands.size { bands[k].is_right(level_picture(source, k), tiles) }
}

spec fn Band.is_tile(self, word: u64, number: Int) -> Bool {
  opaque

  every whole: Picture {
    if @holds(whole) { whole.is_tile(word, number) }
  }
}

spec fn Band.is_level(self, width: Side, height: Side, level: Int) -> Bool {
  @width == level_width(width, level)
    and @height == level_height(height, level)
    and @start == level_start(width, height, level)
}

// Whether there's a band for each level, with a part of `size` bytes to itself.
spec fn are_laid_out(bands: [Band], width: Side, height: Side, size: Int) -> Bool {
  bands.size == count_levels(width, height) and are_apart(bands) and every k in 0..bands.size {
    bands[k].is_level(width, height, k) and bands[k].end() <= size
  }
}

spec fn are_apart(bands: [Band]) -> Bool {
  opaque

  every k in 0..bands.size {
    every j in 0..k { bands[j].end() <= bands[k].start }
  }
}

// Whether each band has taken all the rows that it can, apart from the one that's `next` to move.
spec fn keep_up(bands: [Band], next: Int) -> Bool {
  opaque

  every k in 1..bands.size {
    if k == next {
      bands[k].can_follow(bands[k - 1])
    } else {
      bands[k].bottom == bands[k - 1].rows_supplied()
    }
  }
}

// Whether the larger band still has the rows that this one needs next.
spec fn Band.can_follow(self, larger: Band) -> Bool {
  @bottom <= larger.rows_supplied() and larger.top <= 2 * @bottom
}

// A move keeps the band's last three rows, and leaves the other levels' bytes alone.
spec fn Band.has_moved(self, was: Band, before: [u8], tiles: [u8]) -> Bool {
  (@width, @height, @start) == (was.width, was.height, was.start)
    and @top <= max(was.bottom - 3, 0)
    and tiles.size == before.size
    and every at in 0..tiles.size { @start <= at < @end() or tiles[at] == before[at] }
}

spec fn one_moved(was: [Band], bands: [Band], before: [u8], tiles: [u8], level: Int) -> Bool {
  0 <= level < was.size
    and bands.size == was.size
    and bands[level].has_moved(was[level], before, tiles)
    and every k in 0..was.size { k == level or identical(bands[k], was[k]) }
}

proof fn start_right(bands: [Band], width: Side, height: Side, tiles: [u8]) {
  require are_laid_out(bands, width, height, tiles.size), every band in bands { band.bottom == 0 }
  claim keep_up(bands, 0)
  claim every source: Picture {
    if source.width == width and source.height == height { are_right(bands, source, tiles) }
  }
}

proof fn stay_laid_out(
  was: [Band],
  bands: [Band],
  width: Side,
  height: Side,
  before: [u8],
  tiles: [u8],
  level: Int,
) {
  require one_moved(was, bands, before, tiles, level)
  require are_laid_out(was, width, height, before.size), keep_up(was, level)
  require was[level].bottom <= bands[level].bottom
  require if level > 0 { bands[level].bottom == bands[level - 1].rows_supplied() }
  claim are_laid_out(bands, width, height, tiles.size)
  claim keep_up(bands, level + 1)
}

proof fn stay_right(
  was: [Band],
  bands: [Band],
  source: Picture,
  before: [u8],
  tiles: [u8],
  level: Int,
) {
  require one_moved(was, bands, before, tiles, level), are_apart(was)
  require are_right(was, source, before), bands[level].is_right(level_picture(source, level), tiles)
  claim are_right(bands, source, tiles)

  prove every k in 0..was.size {
    if k != level { was[k].is_right(level_picture(source, k), tiles) }
  }
}

proof fn end_right(bands: [Band], width: Side, height: Side, tiles: [u8]) {
  require are_laid_out(bands, width, height, tiles.size),
    keep_up(bands, 0),
    bands[0].bottom == height
  claim every source: Picture {
    every k in 0..bands.size {
      if are_right(bands, source, tiles) { holds_level(tiles, source, k) }
    }
  } by {
    all_finish(bands, width, height, tiles.size, k)
  }
}

proof fn all_finish(bands: [Band], width: Side, height: Side, size: Int, level: Int) {
  require are_laid_out(bands, width, height, size), keep_up(bands, 0)
  require 0 <= level < bands.size, bands[0].bottom == height
  claim bands[level].bottom == bands[level].height

  if level > 0 { all_finish(bands, width, height, size, level - 1) }
}
