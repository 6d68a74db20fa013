#!/bin/sh
# A program's claims can rely on those of any call. It proves them again for its own items, which the
# package's own proof doesn't show that it can.
. importers/steps.sh

start every_call
stet prove --thorough

# The same holds if its comparison may panic, for items that it doesn't have.
edit 's/^type Cents = .*/type Cents = Int/'
stet prove --thorough
