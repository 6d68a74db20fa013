#!/bin/sh
# A program can rely on a listing having each position of its range once.
. importers/steps.sh

start listing_each_once
stet prove --thorough
