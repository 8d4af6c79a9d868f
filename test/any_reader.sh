#!/bin/sh
# A program that must not panic is released if it rules out the caller's mistakes that README.md
# lists, whatever it opens and however it reads, and isn't if it leaves any of them in.
#
# An importer proves the package's guards again, and doesn't use its `claim never panics`. So only
# an importer's release shows this.
set -eu
. test/support/importer.sh

# The bytes and the numbers come from outside, so the release is a proof for all of them. The guards
# of an `inline fn` are proved in each caller, so `read` is given a map and `main` opens its own.
reader='must not panic

import io
import local/tiletex { Colour, Point, Texture }

fn show(colour: Colour) { Console.print("{colour}") }

fn read(map: Texture, x: Int, y: Int, k: Int, footprint: F64, point: Point, a: Point, b: Point) {
  if 0 <= x < map.width and 0 <= y < map.height {
    show(map.pixel(x, y))
    show(map.decode().pixel(x, y))
  }

  if 0 <= k < map.level_count { show(map.level(k).pixel(0, 0)) }
  if point.u.is_finite() and point.v.is_finite() {
    show(map.nearest(point.u, point.v))
    show(map.bilinear(point.u, point.v))
    if footprint >= 0.0 { show(map.trilinear(point.u, point.v, footprint)) }
    if a.is_finite() and b.is_finite() { show(map.trilinear_from(point, a, b)) }
  }
}

fn main() {
  stored = io.read_stdin()
  map = tiletex.open(stored) catch refusal {
    Console.print("{refusal}")
    return
  }

  numbers = Env.args().filter_map(arg => arg.to_int())
  [x, y, k, ..] = numbers else return
  [footprint, u, v, a_u, a_v, b_u, b_v] = numbers.map(n => F64.from_bits(u64.wrap(n))) else return
  for number in 0..map.level_count {
    level = map.level(number)
    read(level, x, y, k, footprint, Point(u, v), Point(a_u, a_v), Point(b_u, b_v))
    if u.is_finite() and v.is_finite() {
      show(level.trilinear_from(Point(u, v), Point(0.27, v), Point(u, 0.51)))
    }
  }
}'

# A call that's added to the package has to be added to the reader, unless it encodes.
calls=$(sed -En 's/^pub [a-z ]*fn ([A-Za-z]+\.)?([a-z_0-9]+)[(<].*/\2/p' "$package/tiletex.stet")
for call in $calls; do
  case "$call" in encode*) continue ;; esac
  echo "$reader" | grep -q "\.$call(" || fail "the reader doesn't call $call"
done

echo "$reader" | is_released "a reader of any bytes"

# Takes one of the reader's tests, and the call that needs it. `stet prove` says what a release would
# reject, without its long search for a proof that can't exist.
needs_test() {
  echo "$reader" | sed "s/$1/true/" | is_refused_by prove "a reader without \`$1\`" "$2"
}

needs_test "0 <= k < map.level_count" map.level
needs_test "footprint >= 0.0" map.trilinear
needs_test "b.is_finite()" map.trilinear_from
needs_test "u.is_finite() and v.is_finite()" level.trilinear_from
