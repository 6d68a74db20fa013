# What a user does with one of this folder's programs. A script reads this from the package's top.
set -e
package=$PWD
folder=$(mktemp -d)
trap 'rm -rf "$folder"' EXIT

# Makes the program NAME a project of its own, and goes there.
start_alone() {
  mkdir -p "$folder/$1/src"
  cp "$package/importers/package.stet" "$folder/$1"
  cp "$package/importers/$1.stet" "$folder/$1/src/main.stet"
  cd "$folder/$1"
}

# The same, and adds the package.
start() {
  start_alone "$1"
  stet add "$package" me/range_extremes
}

# Applies a sed SCRIPT to the program here, which has to change.
edit() {
  sed "$1" src/main.stet > edited
  if cmp -s edited src/main.stet; then
    echo "this edit no longer fits: $1"
    exit 1
  fi
  mv edited src/main.stet
}

# Proves and releases the program NAME, which has to print the LINES that follow.
releases() {
  start "$1"
  shift
  stet prove
  release_prints "$@"
}

# Releases the program here, which has to print these LINES. That searches longer than `stet prove`.
release_prints() {
  stet release
  out/main > printed
  printf '%s\n' "$@" | diff - printed
}

# Runs `stet prove` here, with any FLAGS after the STATUS that it has to exit with.
proof_exits_with() {
  expected_status=$1
  shift
  status=0
  stet prove "$@" > report 2>&1 || status=$?
  cat report
  test "$status" = "$expected_status"
}

# Checks that this proof failed at the program's claim that has this TEXT, and nowhere else.
failed_only_at() {
  grep -n -F "$1" src/main.stet | sed 's|^\([0-9]*\):.*|src/main.stet:\1|' > expected
  grep -E '^[^ ]+: (not proved|this claim is false)' report | cut -d : -f 1,2 | diff expected -
}

# Checks that even the longer search refuses the claim that has this TEXT, and nothing else.
is_refused_at() {
  proof_exits_with 3 --thorough
  failed_only_at "$1"
}
