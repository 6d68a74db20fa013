#!/bin/sh
# A false claim is refused at its own line, though the comparison may panic.
. importers/steps.sh

start by_name
edit 's/not names\[id\] < names/names[id] > names/'
is_refused_at 'names[id] > names'

start unchecked_ids
is_refused_at 'claim never panics'

start two_coldest
edit 's/reading.degrees >= readings/reading.degrees > readings/'
is_refused_at 'claim if result'
