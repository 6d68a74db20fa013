#!/bin/sh
# A comparison of another item type, which may never end, doesn't stop a claim about a listing.
. importers/steps.sh

releases listing_order_with_holes_beside_nodes '2 0' 1
