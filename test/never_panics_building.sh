#!/bin/sh
# A function that builds an array can claim that it never panics.
. importers/steps.sh

releases never_panics_building 1
