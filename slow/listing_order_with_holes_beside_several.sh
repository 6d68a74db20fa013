#!/bin/sh
# Other arrays' comparisons, which may panic or never end, don't stop a claim about a listing with
# holes, even if its own panics on a missing item.
. importers/steps.sh

start listing_order_with_holes_beside_several
release_prints '2 0' '[0]' '[some(0)]' '[some(0)]'
