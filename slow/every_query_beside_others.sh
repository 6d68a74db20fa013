#!/bin/sh
# Arrays that a program claims nothing of don't stop its claims, whatever their comparison does.
# Each is tried alone, since the prover treats a mix of comparisons as it does the hardest to read.
. importers/steps.sh

start every_query_beside_others
stet prove --thorough
for comparison in by_suffix by_loop by_recursion; do
  edit "s/is_less = by_[a-z]*/is_less = $comparison/"
  stet prove --thorough
done
