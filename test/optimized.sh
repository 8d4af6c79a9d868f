#!/bin/sh
# The other scripts are run as development builds. This runs them as users' programs are built, with
# this processor's widest vector instructions, and again without AVX-512.
set -eu

folder=$(mktemp -d)
trap 'rm -rf "$folder"' EXIT

for flags in "" --no-avx512; do
  for script in strips large_maps large_levels; do
    stet build "test/$script.stet" $flags -o "$folder/$script"
    "$folder/$script"
  done
done
