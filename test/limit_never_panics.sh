#!/bin/sh
# README.md's limit on `never panics` and `terminates` holds without the package too. If a later Stet
# proves this program, try the package without the limit.
. importers/steps.sh

start_alone limit_never_panics
is_refused_at '  claim '

# The second array's comparison is all that's in the way.
edit 's/is_less: is_higher(.*) }/is_less }/'
stet prove
