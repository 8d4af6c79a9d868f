// Improves on a strip's first guesses. This is ../refit.stet in vectors.

import ../block { Block }
import ../image { Colour }
import ../refit { fit_tile, is_no_worse_than_guess, max_refits }
import ../tile { Tile }
import ./guesses { first_guesses, flat_guesses }
import ./least_squares { has_line, refit_endpoints }
import ./pixels { Fits, Strip }
import ./vectors { Lane, Plane, Row, any_lane, lanes }

// A strip gets the very tiles that the plain code gives one at a time.
pub proof fn fits_as_plain(lines: Plane<Colour>, lane: Lane) {
  tested claim fit_lines(lines)[lane]
    == fit_tile(Block(4, 4, (across, down) => lines[down][4 * lane + across])).word()
}

spec fn fit_lines(lines: Plane<Colour>) -> Row<u64> {
  var strip = Strip()
  strip.load((across, down) => lines[down][across])
  fit_strip(strip)
}

// Returns each tile's word.
pub simd fn fit_strip(strip: Strip) -> Row<u64> {
  claim every lane in 0..lanes {
    is_no_worse_than_guess(strip.block(lane), Tile.from_word(result[lane]))
  }

  var best = strip.choose_indices(first_guesses(strip))
  spec first = best
  keep_better(edit best, strip.choose_indices(flat_guesses(strip)))

  // A refit depends only on the indices. So a tile that has stopped improving just gets the same
  // one again, which still isn't kept, and the strip is done when no tile has new indices.
  var refitted = [u32(0); lanes]
  for _ in 0..max_refits {
    invariant every lane in 0..lanes {
      strip.is_costed(best, lane) and best.costs[lane] <= first.costs[lane]
    }

    if not any_lane(lane => (best.indices[lane] != refitted[lane]) & has_line(best.indices[lane])) {
      break
    }

    refitted = best.indices
    endpoints = refit_endpoints(strip, best)
    if not any_lane(lane => endpoints[lane] != best.endpoints[lane]) { break }
    keep_better(edit best, strip.choose_indices(endpoints))
  }

  to_words(best)
}

inline fn to_words(fits: Fits) -> Row<u64> {
  claim every lane in 0..lanes { Tile.from_word(result[lane]) == fits.tile(lane) }

  var words = [u64(0); lanes]
  for lane in 0..lanes {
    words[lane] = u64(fits.endpoints[lane]) | (u64(fits.indices[lane]) << 32)
  }

  words
}

inline fn keep_better(edit best: Fits, next: Fits) {
  claim every lane in 0..lanes {
    kept = if next.costs[lane] < (old best).costs[lane] { next } else { old best }
    best.tile(lane) == kept.tile(lane) and best.costs[lane] == kept.costs[lane]
  }

  for lane in 0..lanes {
    is_better = next.costs[lane] < best.costs[lane]
    best.endpoints[lane] = if is_better { next.endpoints[lane] } else { best.endpoints[lane] }
    best.indices[lane] = if is_better { next.indices[lane] } else { best.indices[lane] }
    best.costs[lane] = min(best.costs[lane], next.costs[lane])
  }
}
