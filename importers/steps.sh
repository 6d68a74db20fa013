# What a user does with one of this folder's programs. A script reads this from the package's top.
set -e
package=$PWD
folder=$(mktemp -d)
trap 'rm -rf "$folder"' EXIT

# Makes the program NAME a project of its own, adds the package, and goes there.
start() {
  mkdir -p "$folder/$1/src"
  cp "$package/importers/package.stet" "$folder/$1"
  cp "$package/importers/$1.stet" "$folder/$1/src/main.stet"
  cd "$folder/$1"
  stet add "$package" me/range_extremes
}

# Proves and releases the program NAME, which has to print the LINES that follow.
releases() {
  start "$1"
  shift
  stet prove
  stet release
  out/main > printed
  printf '%s\n' "$@" | diff - printed
}
