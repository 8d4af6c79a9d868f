#!/bin/sh
# Encoding a large map with levels, on four cores, needs under 8 MB beyond its result.
set -eu

folder=$(mktemp -d)
trap 'rm -rf "$folder"' EXIT

stet build tests/memory.stet -o "$folder/memory"
STET_CORES=4 "$folder/memory"
