#!/bin/sh
# A program can rely on a listing with holes, though its comparison panics on a missing item.
. importers/steps.sh

releases listing_order_with_holes '2 0'
