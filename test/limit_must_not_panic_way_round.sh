#!/bin/sh
# A program can be released with the line that README.md gives in place of `must not panic`.
. importers/steps.sh

releases limit_must_not_panic_way_round 1
