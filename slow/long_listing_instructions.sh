#!/bin/sh
# A listing of a million items takes no more instructions than its limit, however it's made and
# used. A time varies too much to show a loss of a few percent, so this counts with valgrind.
set -e
folder=$(mktemp -d)
trap 'rm -rf "$folder"' EXIT

programs/prepare.sh "$folder"
cd "$folder"
stet build bench/listing.stet -o tmp/listing

# Prints how many instructions the benchmark takes with these ARGUMENTS.
instructions() {
  valgrind -q --tool=callgrind --callgrind-out-file=counts tmp/listing "$@" > printed 2>&1 || {
    cat printed >&2
    exit 1
  }
  sed -n 's/^totals: //p' counts
}

# Reports a listing of a SHAPE, KIND, END and WAY that takes more than LIMIT million instructions.
check() {
  without=$(instructions "$1" "$2" "$3" skip)
  with=$(instructions "$1" "$2" "$3" "$4")
  millions=$(((with - without) / 1000000))
  echo "$1 $2 $3 $4: $millions million instructions, and the limit is $5"
  if [ "$millions" -gt "$5" ]; then
    echo "SLOW: $1 $2 $3 $4"
    status=1
  fi
}

# The limits are what commit 1f0ebc1 took on x86-64, rounded up.
status=0
while read -r shape kind end collected looped; do
  check "$shape" "$kind" "$end" collect "$collected"
  check "$shape" "$kind" "$end" loop_over "$looped"
done <<'END'
rising  whole smallest 352 351
rising  whole largest  354 353
rising  holes smallest 358 353
rising  holes largest  360 354
falling whole smallest 354 353
falling whole largest  352 351
falling holes smallest 360 354
falling holes largest  358 353
random  whole smallest 766 764
random  whole largest  790 789
random  holes smallest 794 788
random  holes largest  819 813
END
exit "$status"
