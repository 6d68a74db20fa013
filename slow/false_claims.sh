#!/bin/sh
# A false claim is refused at its own line, though the comparison may panic.
. importers/steps.sh

start by_name
sed -i 's/not names\[id\] < names/names[id] > names/' src/main.stet
is_refused_at 'names[id] > names'

start unchecked_ids
is_refused_at 'claim never panics'

start two_coldest
sed -i 's/reading.degrees >= readings/reading.degrees > readings/' src/main.stet
is_refused_at 'claim if result'
