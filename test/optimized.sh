#!/bin/sh
# The other tests aren't optimized, so they never run the vector instructions. This does, with and
# without AVX-512.
set -e
folder=$(mktemp -d)
trap 'rm -r "$folder"' EXIT

stet build test/large.stet -o "$folder/widest"
"$folder/widest"
stet build test/large.stet --no-avx512 -o "$folder/narrower"
"$folder/narrower"
