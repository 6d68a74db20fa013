#!/bin/sh
# A program with a claim of its own proves and releases when it imports the package.
. importers/steps.sh

releases unrelated_claim_ints 'half 3, min 1'
