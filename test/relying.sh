#!/bin/sh
# A program's claims can rely on the package's, and a false one fails at its own line.
. importers/steps.sh

releases inside 5
releases leftmost 1

# Stet can't generate an array to show that it's false, so the verdict is "not proved yet".
start false_claim
proof_exits_with 7
failed_only_at 'claim result == start'
if grep -q '^deps/' report; then exit 1; fi
