import random

// The shade below each end of the best line, by Cramer's rule in whole numbers.
fn exact_shades(counts: [Int], sums: [Int], top: Int) -> List<Int> {
  var pp = 0, pq = 0, qq = 0, px = 0, qx = 0
  for q in 0..4 {
    p = 3 - q
    (pp, pq, qq) = (pp + p * p * counts[q], pq + p * q * counts[q], qq + q * q * counts[q])
    (px, qx) = (px + p * sums[q], qx + q * sums[q])
  }

  divisor = 255 * (pp * qq - pq * pq)
  [qq * px - pq * qx, pp * qx - pq * px].map(end => (3 * end * top / divisor).clamp(0, 63))
}

// A float that's a little off only shows where an end lies right on a shade, which random pixels
// hardly ever give. Thirds of 255 do, so most lanes have those.
fn edgy_sums(counts: [Int], lane: Int, edit rng: random.Rng) -> List<Int> {
  counts.map(count => match lane {
    0..=3 => count * 85 * lane
    4..=11 => count * 85 * rng.below(4)
    else => rng.below(255 * count + 1)
  })
}

fn expect_exact_shades(counts: [Int], channel: Channel, edit rng: random.Rng) {
  sums = List.filled_by(lanes, lane => edgy_sums(counts, lane, edit rng))
  var lane_counts: Counts = [[0; lanes]; 3], lane_sums: Sums = [[0; lanes]; 3]
  var totals: Row<Total> = [0; lanes]
  for lane in 0..lanes {
    totals[lane] = i32(sums[lane].sum())
    for index in 0..3 {
      lane_counts[index][lane] = i32(counts[index + 1])
      lane_sums[index][lane] = i32(sums[lane][index + 1])
    }
  }

  shades = shades_below(lane_counts, lane_sums, totals, channel).map(shade => Int(shade))
  for lane in 0..lanes {
    expect shades.chunk(lane, 2) == exact_shades(counts, sums[lane], top_shade(channel))
  }
}

test "the floats give the integer answer, however the pixels are shared among the indices" {
  ones = each(0..16)
  var rng = random.new(ones)
  for twos in 0..=16 - ones {
    for threes in 0..=16 - ones - twos {
      counts = [16 - ones - twos - threes, ones, twos, threes]
      if counts.has(16) { continue }  // One index alone doesn't fix a line.
      for channel in 0..3 { expect_exact_shades(counts, channel, edit rng) }
    }
  }
}
