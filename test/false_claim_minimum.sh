#!/bin/sh
# A false claim about a minimum fails at its own line.
. importers/steps.sh

# Stet can't generate an array to show that it's false, so the verdict is "not proved yet".
start false_claim_minimum
proof_exits_with 7
failed_only_at 'claim result == start'
if grep -q '^deps/' report; then exit 1; fi
