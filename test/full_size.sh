#!/bin/sh
# The other tests run vector code a lane at a time. This runs the real instructions on the whole
# figure, bare and with morphs, and with and without AVX-512. It fails if any result differs from the
# plain version's.
set -e

folder=$(mktemp -d)
trap 'rm -r "$folder"' EXIT

for flag in "" --no-avx512; do
  stet build bench/main.stet $flag -o "$folder/bench"
  "$folder/bench" > "$folder/report"
  cat "$folder/report"
  test "$(grep -c 'results equal' "$folder/report")" = 3

  stet build bench/morphs.stet $flag -o "$folder/morphs"
  "$folder/morphs" > "$folder/report"
  cat "$folder/report"
  test "$(grep -c 'results equal' "$folder/report")" = 2
done
