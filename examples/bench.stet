// Times the codec on a globe renderer's work, with an invented planet of 34 million pixels. Name
// some parts, as in `bench encode decode`, to time only the ones whose titles contain those words.

import math { pi, tau }
import parallel
import tiletex { Colour, Image, Point, Texture }
import ./globe/planet

const width = 8192
const height = 4096
const globe_side = 1000
const tilt = 0.41
const frame_count = 120
const scattered_samples = 100_000_000
const time_per_part = 2s

fn main() {
  pixels = parallel.filled_by(width * height, at => {
    planet.colour_at(1, (F64(at % width) + 0.5) / width, (F64(at / width) + 0.5) / height)
  })

  source = Image { width, height, pixels }
  stored = tiletex.encode(source)
  map = tiletex.open(stored)
  stored_levels = tiletex.encode(source, with_levels: true)
  levels = tiletex.open(stored_levels)
  (points, footprints, neighbours) = globe_points()
  Console.print("{stored.size.with_commas()} bytes, PSNR {psnr(source, map).to_fixed(2)} dB")

  time("encode an image", () => digest(tiletex.encode(source)))
  time("encode a function", () => {
    digest(tiletex.encode_by(width, height, (x, y) => source.pixel(x, y)))
  })

  time("encode with levels", () => digest(tiletex.encode(source, with_levels: true)))
  time("encode odd levels", () => {
    digest(
      tiletex.encode_by(width - 1, height - 1, (x, y) => source.pixel(x, y), with_levels: true)
    )
  })

  time("globe, trilinear", () => {
    draw_frames(points, (at, u, v) => levels.trilinear(u, v, footprints[at]))
  })

  time("globe, neighbours", () => {
    draw_frames(points, (at, u, v) => {
      (a, b) = neighbours[at]
      turns = u - points[at].u
      levels.trilinear_from(Point(u, v), Point(a.u + turns, a.v), Point(b.u + turns, b.v))
    })
  })

  time("globe, bilinear", () => draw_frames(points, (_, u, v) => map.bilinear(u, v)))
  time("globe, nearest", () => draw_frames(points, (_, u, v) => map.nearest(u, v)))
  time("scattered, trilinear", () => {
    scatter((a, b) => levels.trilinear(fraction(a), fraction(b), any_footprint(a ^ b)))
  })

  time("scattered, neighbours", () => {
    scatter((a, b) => {
      (u, v, step) = (fraction(a), fraction(b), any_footprint(a ^ b))
      levels.trilinear_from(Point(u, v), Point(u + step / width, v), Point(u, v + step / height))
    })
  })

  time("scattered, bilinear", () => scatter((a, b) => map.bilinear(fraction(a), fraction(b))))
  time("scattered, nearest", () => scatter((a, b) => map.nearest(fraction(a), fraction(b))))
  time("scattered, pixel", () => scatter((a, b) => map.pixel(Int(a) % width, Int(b) % height)))
  time("decode", () => spot_check(map.decode().pixels))
}

// Repeats the work for some seconds, and prints its median time. Its answer is printed too, so that
// the compiler can't drop the work, and so that two builds can be compared.
fn time(title: Str, work: fn() -> Int) {
  words = Env.args()
  if not words.is_empty() and not words.any(word => title.contains(word)) { return }

  var times = List<Duration>(), answer = 0
  began = Clock.monotonic()
  while times.size < 3 or Clock.monotonic() - began < time_per_part {
    start = Clock.monotonic()
    answer = work()
    times.push(Clock.monotonic() - start)
  }

  times.sort()
  ms = (times[times.size / 2].float_seconds() * 1000.0).to_fixed(1)
  Console.print("{title.pad_end(21)} {ms.pad_start(8)} ms   answer {answer}")
}

// Where each pixel of a tilted globe lies on the map, before the globe is turned, its footprint,
// and where the pixels to its right and below it lie.
fn globe_points() -> (List<Point>, List<F64>, List<(Point, Point)>) {
  var points = List<Point>(), footprints = List<F64>(), neighbours = List<(Point, Point)>()
  for row in 0..globe_side {
    for column in 0..globe_side {
      (point, depth) = on_globe(column, row) else continue
      points.push(point)
      footprints.push(F64(width) / (pi * globe_side * depth))
      (right, _) = on_globe(column + 1, row) else (point, depth)
      (below, _) = on_globe(column, row + 1) else (point, depth)
      neighbours.push((right, below))
    }
  }

  (points, footprints, neighbours)
}

// A screen pixel's point on the map, and how far the globe bulges there. It's none off the globe.
fn on_globe(column: Int, row: Int) -> (Point, F64)? {
  x = (2.0 * F64(column) + 1.0) / globe_side - 1.0
  y = 1.0 - (2.0 * F64(row) + 1.0) / globe_side
  if x * x + y * y >= 1.0 { return none }

  depth = (1.0 - x * x - y * y).sqrt()
  (east, north) = (x * tilt.cos() - y * tilt.sin(), x * tilt.sin() + y * tilt.cos())
  (Point(east.atan2(depth) / tau, north.acos() / pi), depth)
}

fn draw_frames(points: [Point], sample: fn(Int, F64, F64) -> Colour) -> Int {
  var frame = List.filled(points.size, Colour(0, 0, 0)), sum = 0
  for number in 0..frame_count {
    turns = F64(number) / frame_count
    for at, point in points { frame[at] = sample(at, point.u + turns, point.v) }
    sum += spot_check(frame)
  }

  sum
}

// The points are scattered over the whole map, which is the worst case for the cache.
fn scatter(sample: fn(u32, u32) -> Colour) -> Int {
  var state = u64(1), sum = 0
  for _ in 0..scattered_samples {
    state = state *% 6_364_136_223_846_793_005 +% 1
    sum += brightness(sample(u32(state >> 40), u32((state >> 16) & 0xff_ffff)))
  }

  sum
}

fn fraction(bits: u32) -> F64 { F64(bits) / F64(1 << 24) }

// From 1 to 256, and as often between one pair of levels as another.
fn any_footprint(bits: u32) -> F64 { (1.0 + fraction(bits)) * F64(1 << Int(bits & 7)) }

fn brightness(colour: Colour) -> Int { Int(colour.red) + colour.green + colour.blue }

// These two read only a little of what was made, so that they add little to its time.
fn spot_check(colours: [Colour]) -> Int {
  var sum = 0
  for at in 0..colours.size by 10_007 { sum += brightness(colours[at]) }
  sum
}

fn digest(bytes: [u8]) -> Int {
  var sum = 0
  for at in 0..bytes.size by 10_007 { sum += bytes[at] }
  sum
}

// The peak signal-to-noise ratio, in decibels.
fn psnr(source: Image, map: Texture) -> F64 {
  var error = 0
  for at, a in source.pixels {
    b = map.pixel(at % width, at / width)
    for difference in [Int(a.red) - b.red, Int(a.green) - b.green, Int(a.blue) - b.blue] {
      error += difference * difference
    }
  }

  10.0 * (255.0 * 255.0 * F64(3 * source.pixels.size) / F64(error)).log10()
}
