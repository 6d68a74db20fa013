# What a user does with one of this folder's programs. A script reads this from the package's top.
set -e
package=$PWD
folder=$(mktemp -d)
trap 'rm -rf "$folder"' EXIT

# Makes the program NAME a project of its own, adds the package, and goes there.
start() {
  mkdir -p "$folder/$1/src"
  cp "$package/importers/package.stet" "$folder/$1"
  cp "$package/importers/$1.stet" "$folder/$1/src/main.stet"
  cd "$folder/$1"
  stet add "$package" me/range_extremes
}

# Proves and releases the program NAME, which has to print the LINES that follow.
releases() {
  start "$1"
  shift
  stet prove
  release_prints "$@"
}

# Releases the program here, which has to print these LINES. That searches longer than `stet prove`.
release_prints() {
  stet release
  out/main > printed
  printf '%s\n' "$@" | diff - printed
}

# Checks that the program here is refused for its claim that has this TEXT, and for nothing else.
is_refused_at() {
  status=0
  stet prove --thorough > report 2>&1 || status=$?
  cat report
  test "$status" = 3
  grep -n -F "$1" src/main.stet | sed 's|^\([0-9]*\):.*|src/main.stet:\1|' > expected
  grep -E '^[^ ]+: (not proved|this claim is false)' report | cut -d : -f 1,2 | diff expected -
}
