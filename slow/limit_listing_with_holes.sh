#!/bin/sh
# README.md's limit on relying on a listing with holes: this program gives the right answer, but its
# proof fails inside the package. If it's ever proved, take the limit out of README.md and NOTES.md.
. importers/steps.sh

start limit_listing_with_holes
stet run src/main.stet > printed
test "$(head -n 1 printed)" = '2 0'

proof_exits_with 3 --thorough
grep -q '^deps/.*: not proved' report
