#!/bin/sh
# Other arrays' comparisons, which may panic or never end, don't stop a claim about a listing.
. importers/steps.sh

releases listing_order_beside_others '4 2' '[1, 1, 2]'
