#!/bin/sh
# The way round README.md's limit on relying on a listing with holes works.
. importers/steps.sh

releases limit_listing_with_holes_way_round '2 0' 1
