#!/bin/sh
# A program with a claim of its own proves and releases when it keeps records in the package.
. importers/steps.sh

releases unrelated_claim_records 'half 2, min 3' 'previous 1, span 2..3' 'listing [3, 1, 2, 0]'
