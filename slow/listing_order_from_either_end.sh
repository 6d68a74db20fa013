#!/bin/sh
# A program can rely on a listing's order from either end, though its comparison could overflow.
. importers/steps.sh

releases listing_order_from_either_end '1 0' '2 0'
