#!/bin/sh
# Copies these programs into the folder that's named, and adds the package there as a user would.
set -e
programs=$(cd "$(dirname "$0")" && pwd)

mkdir -p "$1"
cp -R "$programs/." "$1"
cd "$1"
stet add "$(dirname "$programs")" me/range_extremes
