#!/bin/sh
# A minimum or a maximum takes no longer on a long range than on a short one, in an optimized build.
set -e
folder=$(mktemp -d)
trap 'rm -rf "$folder"' EXIT

programs/prepare.sh "$folder"
cd "$folder"
stet build constant_time/main.stet -o tmp/constant_time
tmp/constant_time
