#!/bin/sh
# Checks the programs that import the package, and runs the demo's test and the largest one.
set -e
folder=$(mktemp -d)
trap 'rm -rf "$folder"' EXIT

programs/prepare.sh "$folder"
cd "$folder"
stet prove
stet test
stet run large/main.stet
