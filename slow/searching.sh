#!/bin/sh
# What holds of a search or a span whatever the comparison says can be relied on with a comparison
# that may panic, or never end.
. importers/steps.sh

releases next_by_name 1
releases by_depth '4 Span { start: 1, end: 4 }'
