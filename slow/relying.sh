#!/bin/sh
# A program's claims can rely on the package's. That proves those again, which takes minutes.
. importers/steps.sh

releases inside 5
releases leftmost 1

start false_claim
status=0
stet prove > report 2>&1 || status=$?
cat report
test "$status" = 3
grep -q '^src/main.stet:6: .*false' report
if grep -q '^deps/' report; then exit 1; fi
