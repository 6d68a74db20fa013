#!/bin/sh
# A program with a claim of its own proves and releases when it imports the package.
. importers/steps.sh

releases whole_numbers 'half 3, min 1'
releases floats 'half 2, max 2, listing [2, 0, 1, 3]'
