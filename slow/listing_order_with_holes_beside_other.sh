#!/bin/sh
# Another array's comparison, which may panic, doesn't stop a claim about a listing with holes.
. importers/steps.sh

# Its own claim needs a release's longer search.
start listing_order_with_holes_beside_other
release_prints '2 0' 1
