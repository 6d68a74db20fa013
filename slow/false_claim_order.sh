#!/bin/sh
# A false claim about order is refused at its own line, though the comparison may panic. Each is
# made by spoiling a program whose claim is true.
. importers/steps.sh

start minimum_by_name
edit 's/not names\[id\] < names/names[id] > names/'
is_refused_at 'names[id] > names'

start listing_order_with_holes
edit 's/reading.degrees >= readings/reading.degrees > readings/'
is_refused_at 'claim if result'
