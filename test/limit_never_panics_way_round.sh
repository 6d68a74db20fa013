#!/bin/sh
# The way round README.md's limit on `never panics` and `terminates` works.
. importers/steps.sh

releases limit_never_panics_way_round '1 1' 2
