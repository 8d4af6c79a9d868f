#!/bin/sh
# On any number of cores, a map encodes to the same bytes and decodes to the same pixels, and
# `encode_by` asks for each of its pixels once, and for no others, with or without levels.
#
# `colour_at` is pure, so only `trace` can show its calls. A release refuses `trace`, which is why
# the program is written here.
set -eu

mkdir -p tmp
folder=$(mktemp -d tmp/cores.XXXXXX)
trap 'rm -rf "$folder"' EXIT

cat > "$folder/main.stet" <<'END'
import codec
import sha256
import tiletex { Colour }

fn noise(x: Int, y: Int) -> Colour {
  bits = (u64(x) *% 2_654_435_761 +% u64(y) *% 40_503 +% 1).rotate_right(7) *% 0x9e37_79b9_7f4a_7c15
  grain = Int(bits >> 40) & [0x03_03_03, 0x1f_1f_1f, 0xff_ff_ff][y / 8 % 3]
  Colour(u8.wrap(x + (grain >> 16)), u8.wrap(y + (grain >> 8)), u8.wrap(grain))
}

fn main() {
  numbers = Env.args().filter_map(arg => arg.to_int())
  if numbers is [width, height, levels] {
    _ = tiletex.encode_by(width, height, (x, y) => {
      trace("asked {x} {y};")
      noise(x, y)
    }, with_levels: levels == 1)

    return
  }

  stored = tiletex.encode_by(2053, 1027, noise)
  pixels = tiletex.open(stored).decode().pixels
  var bytes = copy stored
  for colour in pixels { bytes.extend([colour.red, colour.green, colour.blue]) }
  levels = tiletex.encode_by(2053, 1027, noise, with_levels: true)
  Console.print("{codec.hex(sha256.sha256(bytes))} {codec.hex(sha256.sha256(levels))}")
}
END
stet build "$folder/main.stet" -o "$folder/main"

# These only change if the encoder is meant to choose other tiles.
digest=5b443df6ec72278c5d5232b95cd0f2b24e43748af61a3988307b68ac791f2298
levels_digest=e257482ee5af7c75bb595b0c0b3e5e5b8b56d446e6154941cbbd03b58b9099f3

# Takes a width, a height, and 1 for levels or 0 for none.
asks_once() {
  "$folder/main" "$@" 2> "$folder/trace"
  grep -o 'asked [-0-9]* [-0-9]*;' "$folder/trace" | sort > "$folder/asked"
  echo "$@" | awk '{ for (y = 0; y < $2; y++) for (x = 0; x < $1; x++) print "asked", x, y ";" }' |
    sort | cmp - "$folder/asked" || { echo "on $STET_CORES cores, $* asks for the wrong pixels"; exit 1; }
}

for cores in 1 2 3 4 7 16; do
  export STET_CORES=$cores
  found=$("$folder/main")
  [ "$found" = "$digest $levels_digest" ] || { echo "on $cores cores, the digest is $found"; exit 1; }

  # These have partial tiles alone, strips alone, and both.
  for size in "1 1" "63 3" "64 4" "128 8" "133 11" "197 203"; do
    asks_once $size 0
    asks_once $size 1
  done
done

# This is large enough to take more than one band.
export STET_CORES=4
asks_once 1025 531 1
