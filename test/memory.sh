#!/bin/sh
# Encoding a large map with levels, on four cores, needs under 8 MB beyond its result.
#
# The program is in support/, since Stet would also run one that's in this folder, as a development
# build and on any number of cores.
set -eu

folder=$(mktemp -d)
trap 'rm -rf "$folder"' EXIT

stet build test/support/memory.stet -o "$folder/memory"
STET_CORES=4 "$folder/memory"
