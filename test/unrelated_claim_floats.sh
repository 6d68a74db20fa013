#!/bin/sh
# A program with a claim of its own proves and releases when it lists floats.
. importers/steps.sh

releases unrelated_claim_floats 'half 2, max 2, listing [2, 0, 1, 3]'
