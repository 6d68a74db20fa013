#!/bin/sh
# A program can rely on a listing with holes, though its comparison panics on a missing item.
. importers/steps.sh

releases two_coldest '2 0'
releases listed_with_holes '[3, 0, 2]'
