#!/bin/sh
# Each program in README.md runs as it's shown, and prints the text that follows it.
set -e
readme=$PWD/README.md
folder=$(mktemp -d)
trap 'rm -rf "$folder"' EXIT

programs/prepare.sh "$folder"
cd "$folder"
awk '
  /^```$/ { file = "" }
  file { print > file }
  /^```stet$/ { file = "example_" (++count) ".stet" }
  /^```text$/ { file = "example_" count ".txt" }
' "$readme"

for example in example_*.stet; do
  stet run "$example" > printed
  diff "${example%.stet}.txt" printed
done
