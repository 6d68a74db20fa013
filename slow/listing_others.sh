#!/bin/sh
# A comparison that looks up names, or may never end, doesn't stop a claim about a listing.
. importers/steps.sh

releases two_by_name '1 0'
releases two_largest '4 2' '[1, 1, 2]'
