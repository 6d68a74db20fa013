#!/bin/sh
# Whatever its items and its comparison, a program doesn't wait for proofs that it doesn't rely on.
. importers/steps.sh

start every_kind

# Any claim in a program has it prove each `proved require` that it reaches, and the code under
# that. And a program can't prove a `proof_only` value that leads to its comparison.
find deps/me.range_extremes -name '*.stet' ! -name proved.stet -exec \
  grep -Hn -e '^ *proved require' -e 'proof_only' {} + > owed || true
cat owed
test ! -s owed

# It has to prove the types' claims too. If those need the package's proofs, this takes far longer.
stet prove --time-limit 240
