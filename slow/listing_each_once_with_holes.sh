#!/bin/sh
# A program can rely on a listing having each present position once, though its comparison panics on
# a missing item.
. importers/steps.sh

releases listing_each_once_with_holes '[3, 0, 2]'
