#!/bin/sh
# A program can rely on the order of a listing of ids that are compared by their names.
. importers/steps.sh

releases listing_order_by_name '1 0'
