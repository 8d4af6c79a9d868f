#!/bin/sh
# README.md's example runs as it's shown there, and prints what it says.
set -eu

package=$PWD
folder=$(mktemp -d)
trap 'rm -rf "$folder"' EXIT

# Takes a language, and prints README.md's block of it.
block() {
  awk -v fence="\`\`\`$1" '/^```/ { inside = $0 == fence; next } inside' "$package/README.md"
}

cd "$folder"
ln -s "$package" tiletex
eval "$(block sh)" > /dev/null
block stet > src/main.stet
stet run > printed
block text | diff - printed
