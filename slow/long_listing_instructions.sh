#!/bin/sh
# Collecting a million rising items takes no more instructions than its limit. A time varies too
# much to show a loss of a few percent, so this counts with valgrind.
set -e
folder=$(mktemp -d)
trap 'rm -rf "$folder"' EXIT

programs/prepare.sh "$folder"
cd "$folder"
stet build bench/listing.stet -o tmp/listing

# Prints how many instructions the benchmark takes with these ARGUMENTS.
instructions() {
  valgrind -q --tool=callgrind --callgrind-out-file=counts tmp/listing "$@" > printed 2>&1 || {
    cat printed >&2
    exit 1
  }
  sed -n 's/^totals: //p' counts
}

# Checks that the listing of a SHAPE, KIND, END and WAY takes at most LIMIT million instructions.
check() {
  without=$(instructions "$1" "$2" "$3" skip)
  with=$(instructions "$1" "$2" "$3" "$4")
  millions=$(((with - without) / 1000000))
  echo "$1 $2 $3 $4: $millions million instructions, and the limit is $5"
  test "$millions" -le "$5"
}

# The limit is what commit 1f0ebc1 took on x86-64, rounded up.
check rising whole smallest collect 352
