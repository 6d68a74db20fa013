#!/bin/sh
# The other tests aren't optimized, so they never run the vector instructions. This does, with and
# without AVX-512.
set -e
folder=$(mktemp -d)
trap 'rm -rf "$folder"' EXIT

programs/prepare.sh "$folder"
cd "$folder"
stet build large/main.stet -o tmp/widest
tmp/widest
stet build large/main.stet --no-avx512 -o tmp/narrower
tmp/narrower
