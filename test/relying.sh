#!/bin/sh
# A program's claims can rely on the package's, and a false one fails at its own line.
. importers/steps.sh

releases inside 5
releases leftmost 1

# Stet can't generate an array to show that it's false, so the verdict is "not proved yet".
start false_claim
status=0
stet prove > report 2>&1 || status=$?
cat report
test "$status" = 7
grep -q '^src/main.stet:6: not proved' report
if grep -q '^deps/' report; then exit 1; fi
