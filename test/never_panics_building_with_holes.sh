#!/bin/sh
# A function that builds an array with holes can claim that it never panics, and that it ends.
. importers/steps.sh

releases never_panics_building_with_holes 2
