#!/bin/sh
# What holds of a search or a span whatever the comparison says can be relied on with one that may
# never end.
. importers/steps.sh

releases search_side_and_span_may_loop '4 Span { start: 1, end: 4 }'
