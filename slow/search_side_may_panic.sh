#!/bin/sh
# What holds of a search whatever the comparison says can be relied on with one that may panic.
. importers/steps.sh

releases search_side_may_panic 1
