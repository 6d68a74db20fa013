#!/bin/sh
# A program with a claim of its own proves and releases when it imports the package.
. importers/steps.sh

releases whole_numbers 'half 3, min 1'
releases floats 'half 2, max 2, listing [2, 0, 1, 3]'
releases records 'half 2, min 3' 'previous 1, span 2..3' 'listing [3, 1, 2, 0]'
