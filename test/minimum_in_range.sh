#!/bin/sh
# A program can rely on a minimum being inside its range.
. importers/steps.sh

releases minimum_in_range 5
