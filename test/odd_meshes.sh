#!/bin/sh
# Runs the real vector instructions on odd meshes and on very large ones, with and without AVX-512,
# and on one core and several. It fails if any result differs from the plain version's.
set -e

folder=$(mktemp -d)
trap 'rm -r "$folder"' EXIT

for flag in "" --no-avx512; do
  stet build tests/optimized/main.stet $flag -o "$folder/compare"
  test "$("$folder/compare")" = "results equal"
done

test "$(STET_CORES=1 "$folder/compare")" = "results equal"
