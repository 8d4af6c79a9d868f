#!/bin/sh
# Encoding a large map with levels, on four cores, needs under 8 MB beyond its result.
#
# The program is written here, since as a script of its own it would be run as a development build,
# on any number of cores.
set -eu

mkdir -p tmp
folder=$(mktemp -d tmp/memory.XXXXXX)
trap 'rm -rf "$folder"' EXIT

cat > "$folder/main.stet" <<'END'
import tiletex { Colour }
import unix

fn peak_memory() -> Int {
  :ok(_, _, bytes) = Process.resource_usage() else panic("can't measure memory")
  bytes
}

fn pattern(x: Int, y: Int) -> Colour { Colour(u8.wrap(x), u8.wrap(y), u8.wrap(x ^ y)) }

fn main() {
  before = peak_memory()
  for (width, height, count, size) in [(8192, 4096, 14, 22_369_656), (8191, 4095, 13, 22_369_648)] {
    stored = tiletex.encode_by(width, height, pattern, with_levels: true)
    if stored.size != size or tiletex.open(stored).level_count != count { panic("the wrong size") }

    extra = peak_memory() - before - stored.size
    Console.print("{width} by {height}: {extra.with_commas()} bytes beyond the result")
    if extra < 0 {
      panic("the peak was inherited from the parent process, so it shows nothing")
    }

    if extra >= 8_000_000 { panic("too much memory") }
  }
}
END
stet build "$folder/main.stet" -o "$folder/main"
STET_CORES=4 "$folder/main"
