#!/bin/sh
# Renderers that say `must not panic`, each in a project of its own, are released and read the right
# colours. One that makes a mistake is still caught.
set -eu
. test/support/importer.sh

is_released "one pixel" <<'END'
must not panic

import local/tiletex

const stored: [u8] = embed "map.bin"

fn main() { Console.print("{tiletex.open(stored).pixel(0, 0).red}") }
END
prints 255

is_released "every other read" <<'END'
must not panic

import local/tiletex { Colour }

const stored: [u8] = embed "map.bin"

fn show(colour: Colour) { Console.print("{colour.red} {colour.green} {colour.blue}") }

fn main() {
  map = tiletex.open(stored)
  show(map.nearest(0.5, 0.5))
  show(map.bilinear(0.5, 0.5))
  for footprint in [1.25, 2.0, 3.0] { show(map.trilinear(0.5, 0.5, footprint)) }
  show(map.trilinear(0.5, 0.5, F64.infinity()))

  last = map.level(map.level_count - 1)
  Console.print("{last.width} by {last.height}")
  pixels = map.decode().pixels
  Console.print("{pixels.count(colour => colour == Colour(255, 255, 255))} of {pixels.size}")
}
END
prints "255 255 255" "255 255 255" "191 191 191" "0 0 0" "128 128 128" "255 255 255" "1 by 2" \
  "16 of 16"

is_released "neighbours" <<'END'
must not panic

import local/tiletex { Colour, Point }

const stored: [u8] = embed "map.bin"

fn show(colour: Colour) { Console.print("{colour.red} {colour.green} {colour.blue}") }

fn main() {
  map = tiletex.open(stored)
  (here, near) = (Point(0.5, 0.5), Point(0.8125, 0.5))
  show(map.trilinear_from(here, near, here))
  show(map.trilinear_from(here, Point(1.0, 0.5), here))
  show(map.trilinear_from(here, Point(1.5, 0.5), here))
}
END
prints "191 191 191" "0 0 0" "255 255 255"

is_released "bytes from outside" <<'END'
must not panic

import io
import local/tiletex

fn main() {
  stored = io.read_stdin()
  map = tiletex.open(stored) catch refusal {
    Console.print("{refusal}")
    return
  }

  last = map.level(map.level_count - 1)
  Console.print("{last.pixel(last.width - 1, last.height - 1).red}")
}
END
prints 255 < src/map.bin
prints "the data is too short to hold a header" < /dev/null
head -c 39 src/map.bin | prints "the data is too short for the map's width and height"
{ cat src/map.bin; printf x; } | prints "there's more data after the map's last tile"

cat > src/reading.stet <<'END'
must not panic

import local/tiletex

pub fn red(stored: [u8]) -> u8 { tiletex.open(stored).trilinear(0.5, 0.5, 3.0).red }
END
is_released "one that also encodes, as README.md says to" <<'END'
must only panic explicitly

import local/tiletex { Colour, Image }
import ./reading

fn main() {
  image = Image.filled_by(4, 4, (_, _) => Colour(255, 0, 0))
  Console.print("{reading.red(tiletex.encode(image, with_levels: true))}")
  Console.print("{reading.red(tiletex.encode_by(4, 4, (_, _) => Colour(0, 255, 0)))}")
}
END
prints 255 0
rm src/reading.stet

mistake='import io
import local/tiletex

fn main() {
  stored = io.read_stdin()
  map = tiletex.open(stored)
  Console.print("{map.pixel(4, 0).red}")
}'
printf 'must not panic\n\n%s\n' "$mistake" |
  is_refused_by release "a pixel that may be outside" map.pixel

echo "$mistake" | is_released "that mistake without the line"
if out/main < src/map.bin > printed 2> log; then fail "a pixel outside the map was read"; fi
[ ! -s printed ] && grep -q "^stopped: Requires at src/main.stet" log ||
  fail "a pixel outside the map didn't panic: $(cat log)"
